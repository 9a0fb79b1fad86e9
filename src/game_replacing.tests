import ./sentence { Phrase, Sentence, capitalized }

test "`replace` rewords each sentence that has the word, and shows the draft" {
  var game = Game.new(7)
  expect game.printed("sample|replace letter with note") == """
    Reworded 2 sentences.
    Your letter, in 83 words:
       1. This note was begun by Captain Alvarez in Venezuela.
       2. These words have been round the world 9 times, and never once got wet.
       3. A purse of gold will be yours within 4 days, whether you deserve it or
          not.
       4. I myself was cured of hiccups by a passing goose, and you may draw your
          own conclusions.
       5. General Walsh, who thought it all a joke, broke the chain and lost
          everything.
       6. Pass this note to 7 friends who look as if they need luck.
    """
  expect game.play("who 6")
    == "Unsent You wrote it. + Pass this note to 7 friends who look as if they need luck."
}

test "`replace` matches whole words in any capitals, and puts in the new one as it was typed" {
  var game = Game.new(7)
  _ = game.play("add charm Gold, gold and GOLD: a golden goose is gold's own fool")
  shown = "Reworded 1 sentence. Your letter, in 15 words: 1. Love, love and love: a golden goose is love's own fool."
  expect game.play("add warning Beware of the marigold|REPLACE Gold WITH love")
    == "{shown} 2. Beware of the marigold."
  expect game.play("replace marigold with Vicar") == "{shown} 2. Beware of the Vicar."
  expect game.play("replace vicar with with|replace with with curé")
    == "{shown} 2. Beware of the curé."
}

test "`replace` takes an accent or a vowel sign as part of its word" {
  var game = Game.new(7)
  expect game.play("add promise The cafe\u{301} will prosper|replace cafe with inn")
    == "That would change nothing."

  shown = "Reworded 1 sentence. Your letter, in 4 words: 1. The"
  expect game.play("replace cafe\u{301} with inn") == "{shown} inn will prosper."
  expect game.play("replace inn with सोना") == "{shown} सोना will prosper."
  expect game.play("replace स with x") == "That would change nothing."
  expect game.play("replace सोना with farm") == "{shown} farm will prosper."
}

test "`replace` takes two words of letters" {
  var game = Game.new(7)
  rest = each(
    "",
    "gold",
    "gold love",
    "gold with",
    "with love",
    "gold by love",
    "gold with true love",
    "of gold with love",
    "7 with 5",
    "gold with l0ve",
    "gold's with love",
    "gold with love.",
  )
  expect game.play("{each("new", "sample")}|replace {rest}")
    == "Give two words, as in `replace gold with love`."
}

test "`replace` is refused if the draft would read the same" {
  var game = Game.new(7)
  expect game.play("replace gold with love") == "That would change nothing."
  _ = game.play("sample")
  before = game
  words = each("silver with tin", "gold with gold", "general with general", "friend with foe")
  expect game.play("replace {words}") == "That would change nothing."
  game.expect_same_as(before)
}

test "`replace` is refused first for an envelope or variant in view" {
  var game = game_at(each(:studying, :borrowing))
  expect game.play("replace {each("gold with love", "silver with tin", "")}")
    == "Type `revise` to work on this copy, or `draft` to go back to yours."
}

test "blanks outlast `replace`, and a number's depends on its new noun" {
  var game = Game.new(7)
  expect game.play("sample|replace Alvarez with Ahab|edit 1").ends_with("What name? [Captain Ahab]")
  expect game.play("") == "What place? [Venezuela]"
  expect game.play("|replace friends with neighbors|edit 6")
    == "It has no blanks. Rewrite it with `edit 6 YOUR WORDS`."
  expect game.play("replace times with years|edit 2").ends_with("How many years? [9]")
  expect game.play("12").contains("2. These words have been round the world 12 years, and never")
  expect game.play("replace neighbors with friends|edit 6").ends_with("How many friends? [7]")
}

test "a copyist can still drop a flourish after `replace`" {
  var game = Game.new(7)
  expect game.printed("sample|replace gold with silver|send|wait|read|who 1") == """
    Day 1   You wrote it.
            + A purse of silver will be yours within 4 days, whether you deserve
              it or not.
    Day 5   Enoch Larkin ran out of patience, and shortened it.
            - A purse of silver will be yours within 4 days, whether you deserve
              it or not.
            + A purse of silver will be yours within 4 days.
    """
}

test "a replacement is the player's own rewording" {
  var game = Game.new(7)
  expect game.play("sample|send|wait|collect Oswald|revise|replace wulsh with Walsh")
    .starts_with("Reworded 1 sentence. Your letter, in 67 words:")

  rest = "broke the chain and lost everything."
  reworded = "You reworded it. - General Wulsh {rest} + General Walsh {rest}"
  for line in ["who 4", "history"] { expect game.play(line).ends_with("Unsent {reworded}") }
  expect game.play("send|who 4").ends_with("Day 10 {reworded}")
  expect game.play("compare variant 1 with letter 2")
    == [
      "Last common ancestor: variant 1. Sentences alike: 4.",
      "A: General Wulsh {rest} B: General Walsh {rest} [You]",
    ].join(" ")
}

test "a sentence that reads the same is neither counted nor credited" {
  var game = Game.new(7)
  expect game.play("add charm gold is good|add charm Go for gold|send|replace gold with Gold")
    == "Reworded 1 sentence. Your letter, in 6 words: 1. Gold is good. 2. Go for Gold."
  expect game.play("who 1") == "Day 1 You wrote it. + Gold is good."
}

test "a replacement that's undone is no change" {
  var game = Game.new(7)
  expect game.play("sample|send|replace general with Major|replace major with general")
    .starts_with("Reworded 1 sentence.")
  expect game.play("history") == "It passed through these hands: You."
}

test "`replace` can't change what a testimonial says happened, or to whom" {
  var game = Game.new(7)
  expect game.play("sample|replace {each("goose", "myself", "conclusions")} with never")
    == "That would change nothing."

  _ = game.play("send|wait|wait|revise 2")
  for word in ["cousin", "Flora", "miller", "flour", "before"] {
    expect game.play("draft").contains(word)
    expect game.play("replace {word} with Ada") == "That would change nothing."
  }

  reply = game.play("replace letter with note")
  expect reply.starts_with("Reworded 1 sentence.") and reply.contains("Pass this note")
  expect reply.count("this letter came") == 2
}

test "the place in the player's own testimonial can be replaced, until it's sent" {
  var game = Game.new(7)
  expect game.play("add t2|Goose Green||replace goose with Swan").ends_with(
    "1. I write from Swan Green to swear that I was cured of hiccups by a passing goose."
  )
  expect game.play("send|replace swan with Duck") == "That would change nothing."
}

// A plain model of `replace`, which goes through the text on the page a character at a time.
fn plainly_replaced(text: Str, old_word: Str, new_word: Str) -> Text {
  var written = "", word = "", base: Char = ' '
  for char in "{text} ".chars {
    if not unicode.category(char).label.starts_with("M") { base = char }
    if unicode.is_letter(base) or unicode.is_digit(char) {
      word.push_char(char)
    } else {
      written.add(if unicode.lower(word) == unicode.lower(old_word) { new_word } else { word[..] })
      written.push_char(char)
      word = ""
    }
  }

  written.trim_suffix(" ")
}

// A sentence's details and asides, with their words put through the model.
fn plain_parts(written: Sentence, old_word: Str, new_word: Str) -> List<Phrase> {
  written.phrases.filter_map(phrase => match phrase {
    :detail(topic, text) => Phrase.detail(topic, plainly_replaced(text, old_word, new_word))
    :aside(text) => Phrase.aside(plainly_replaced(text, old_word, new_word))
    :fixed(_) | :amount(_, _) => none
  })
}

fn Game.expect_true_replacement(edit self, old_word: Str, new_word: Str) {
  before = self
  reply = @play("replace {old_word} with {new_word}")
  expect @desk.draft.map(now => (now.id, now.kind))
    == before.desk.draft.map(was => (was.id, was.kind))

  var count = 0
  for at, was in before.desk.draft {
    now = @desk.draft[at]
    text = capitalized(plainly_replaced(was.text(), old_word, new_word))
    if was.kind is :testimonial or text == was.text() {
      expect now == was
      continue
    }

    count += 1
    expect now.text() == text
    parent = @world.archive.sentences_of(@desk.parent).first_where(other => other.id == now.id)
    if parent is some(inherited) and inherited.text() == text {
      expect now == inherited
    } else {
      expect now.phrases.filter(phrase => phrase is :detail(_, _) | :aside(_))
        == plain_parts(was, old_word, new_word)
    }
  }

  expect reply == match count {
    0 => "That would change nothing."
    1 => "Reworded 1 sentence. {@play("draft")}"
    else => "Reworded {count} sentences. {@play("draft")}"
  }

  @expect_same_world_as(before)
}

test "`replace` agrees with a plain model, for every word of a return and of every form" {
  var start = Game.new(7)
  _ = start.play("sample|send|wait|wait|revise 2")
  for form in forms.catalog.filter(form => form.kind is not :testimonial) {
    _ = start.play("add {form.code}|||")
  }

  page = wording(start.desk.draft).join(" ")
  new_word = each("days", "Zeal")
  for word in Set.of(unicode.split_where(page, char => not unicode.is_letter(char))) {
    if word.is_empty() { continue }
    var game = copy start
    game.expect_true_replacement(word, new_word)
  }
}

const spare_words: List<Text> = [
  "a",
  "A",
  "and",
  "day",
  "days",
  "Days",
  "friends",
  "gold",
  "é",
  "É",
  "e",
  "e\u{301}",
  "सो",
]

type Swaps = List<(u8, u8)> where it.size <= 8

test "`replace` agrees with a plain model, time after time, in any own words" (
  picks: List<u8>,
  other: Text,
  swaps: Swaps,
) {
  pieces =
    spare_words + [" ", " ", " 1 day", " 2 days", " 7 ", "2", "'", ", and ", "\u{301}", other]
  own = picks.map(at => pieces[Int(at) % pieces.size]).join("")
  var game = Game.new(7)
  _ = game.play("sample")
  for line in ["add charm {own}", "send", "add promise {own}"] { _ = game.respond(line) }

  for (from, to) in swaps {
    game.expect_true_replacement(
      spare_words[Int(from) % spare_words.size],
      spare_words[Int(to) % spare_words.size],
    )
  }
}
