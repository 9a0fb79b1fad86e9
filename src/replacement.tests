fn swap(old_word: Str, new_word: Str) -> Replacement { Replacement { old_word, new_word } }

fn phrases_of(code: Str) -> List<Phrase> { (forms.find(code) else panic("no such form")).phrases }

test "only whole words are replaced, whatever their capitals" {
  expect swap("Gold", "love").in_text("Gold, gold and GOLD: a golden marigold is gold's own")
    == "love, love and love: a golden marigold is love's own"
  expect swap("gold", "Tin").in_text("(gold-gold_gold) gold2 2gold goldé gold٣ “gold”…")
    == "(Tin-Tin_Tin) gold2 2gold goldé gold٣ “Tin”…"
  expect swap("ÉCLAIR", "bun").in_text("éclair or eclair") == "bun or eclair"
}

test "blanks and asides keep their places, with the new word in them" {
  expect swap("walsh", "Ahab").in_phrases(phrases_of("w1"))
    == [Phrase.detail(:name, "General Ahab")] + phrases_of("w1")[1..]
  expect swap("and", "then").in_phrases(forms.own_words("Sit but rest, and send 5 copies"))
    == [Phrase.fixed("Sit but rest"), :aside(", then send 5 copies")]
}

test "a form's phrases are as they were, if the word isn't in it" {
  phrases = each(forms.catalog).phrases
  expect swap("silver", "tin").in_phrases(phrases) == phrases
}

test "a number and its new noun are read as own words are" {
  number = each(1, 7)
  nouns = ["friend", "friends", "Friends", "years", "day", "neighbors"]
  (before, after) = (each(nouns), each(nouns))
  expect swap(before, after).in_phrases(forms.own_words("Wait {number} {before} now, and go"))
    == forms.own_words("Wait {number} {after} now, and go")
}

test "a number in a blank or an aside stays there" {
  phrases: List<Phrase> = [:detail(:boon, "3 hens"), :aside(", and 2 hens")]
  expect swap("hens", "days").in_phrases(phrases)
    == [Phrase.detail(:boon, "3 days"), :aside(", and 2 days")]
}

test "a word that runs on past an amount is one word" {
  word = each("days2", "daysé")
  phrases = forms.own_words("Wait 5 {word}")
  expect phrases.has(:amount(:days, 5))
  expect swap(each("days", "é"), "years").in_phrases(phrases) == phrases
  expect swap(word, "years").in_phrases(phrases) == forms.own_words("Wait 5 years")
}

// Each is one word, and most are part of another. Between them they have marks of all three of
// Unicode's kinds, in the middle, at the end and in a row.
const marked_words: List<Text> = [
  "e",
  "e\u{301}",
  "e\u{323}\u{302}",
  "e\u{301}te\u{301}",
  "te",
  "e\u{20dd}",
  "स",
  "सो",
  "सोना",
  "ना",
  "น",
  "น้ำ",
]

// A mark with no letter before it is in no word, as in an emoji.
const word_gaps: List<Text> = [" ", "'", "-", " \u{301}", "❤\u{fe0f}", " 1\u{fe0f}\u{20e3}"]

test "a word is replaced whole or not at all, whatever marks its letters have" {
  (old_word, new_word) = (each(marked_words), each("inn", "सोना", "the\u{301}"))
  wanted = parse("{old_word} with {new_word}") else panic("each is one word")
  expected = marked_words.map(word => if word == old_word { "{new_word}" } else { word })
  for gap in word_gaps {
    expect wanted.in_text(gap + marked_words.join(gap)) == gap + expected.join(gap)
  }
}

test "OLD and NEW can't begin with a mark, or have one on anything but a letter" {
  word = each("\u{301}", "\u{301}e", "\u{094b}", "e1\u{301}", "e-\u{301}")
  expect parse("{word} with inn") is none and parse("inn with {word}") is none
}
