// Words, and the lists of them that the game knows.
import unicode

pub fn word_list(vocabulary: Str) -> List<Text> { vocabulary.words().map(word => "{word}") }

pub fn mentions(words: [Text], vocabulary: [Text]) -> Bool {
  vocabulary.any(known => words.has(known))
}

// What one of a reader's words is worth, if it's a number.
pub fn number_of(word: Str) -> Int? {
  // To a reader, a number that's too long to take in is simply the most there is.
  if word.bytes.all(byte => byte.is_digit()) { return word.to_int() else Int.max_value() }
  match word {
    "dozen" => 12
    "thirty" => 30
    "forty" => 40
    "fifty" => 50
    "hundred" => 100
    "thousand" => 1000
    else => small_numbers.find(word)
  }
}

const small_numbers = word_list("""
  zero one two three four five six seven eight nine ten eleven twelve thirteen fourteen fifteen
  sixteen seventeen eighteen nineteen twenty
  """)

// The ways that people type n't.
const contractions = word_list("n't n’t n‘t nʼt n`t n´t")

// The words in lower case, without their punctuation. "Don't" is "don" and "not".
pub fn plain_words(text: Str) -> List<Text> {
  var plain = text.lower_ascii()
  for contraction in contractions {
    if plain.contains(contraction) { plain = plain.replace(contraction, "n not") }
  }

  unicode
    .split_where(plain, char => not unicode.is_letter(char) and not char.is_digit())
    .filter(word => not word.is_empty())
    .map(word => "{word}")
}
