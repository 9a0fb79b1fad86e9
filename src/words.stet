// Where a word ends, and what the game knows of words. Four jobs each end a word their own way.
//
//                        | plain_words | split_word   | runs_on       | last_word
//   Is it in the word?   | (readers)   | (`replace`)  | (an amount's) | (an answer's)
//   A to Z               | yes         | yes          | yes           | yes
//   Another letter       | yes         | yes          | no            | yes
//   0 to 9               | yes         | yes          | no            | yes
//   Another digit        | no          | yes          | no            | yes
//   A combining mark     | no          | on a letter  | no            | yes
//   Punctuation          | no          | no           | no            | yes
//
// Each function says which of its differences a rule asks for. The others can still change how a
// game goes, so none of the four can stand in for another.
import unicode

// The ways that people type n't.
const contractions = word_list("n't n’t n‘t nʼt n`t n´t")

// The words in lower case, without their punctuation. "Don't" is "don" and "not".
// That a combining mark ends one is a limit that README.md gives. No rule asks that a digit of
// another script end one, but only 0 to 9 are read as numbers.
pub fn plain_words(text: Str) -> List<Text> {
  var plain = text.lower_ascii()
  for contraction in contractions {
    if plain.contains(contraction) { plain = plain.replace(contraction, "n not") }
  }

  unicode
    .split_where(plain, char => not unicode.is_letter(char) and not char.is_digit())
    .filter(word => not word.is_empty())
    .map(word => "{word}")
}

// Splits off the word that the text begins with: its letters, their marks and its digits.
// README.md asks for each of those, so that `replace` never changes part of a word.
pub fn split_word(text: Str) -> (Str, Str) {
  var is_in_letter = false
  unicode.split_prefix_where(text, char => {
    is_in_letter = unicode.is_letter(char) or (is_in_letter and is_combining_mark(char))
    is_in_letter or unicode.is_digit(char)
  })
}

// Where `split_word` finds its next word.
pub fn starts_word(char: Char) -> Bool { unicode.is_letter(char) or unicode.is_digit(char) }

// Whether what follows an amount's noun makes it another word, as in "1 daydream". No rule asks
// that only A to Z do so, by which "5 days2" and "5 daysé" both hold an amount.
pub fn runs_on(rest: Str) -> Bool { not rest.is_empty() and rest[0].is_letter() }

// All that follows the last space. The rule for an answer's full stop needs "D.C." to be one word.
pub fn last_word(text: Str) -> Str { unicode.split_suffix_where(text, char => char != ' ').1 }

// A letter may have combining marks after it, as in `split_word`.
pub fn ends_in_letter(word: Str) -> Bool {
  (unmarked, _) = unicode.split_suffix_where(word, is_combining_mark)
  unmarked.chars.last() is some(char) and unicode.is_letter(char)
}

// An accent, a vowel sign or the like, which is stored after its letter.
fn is_combining_mark(char: Char) -> Bool {
  unicode.category(char) is :nonspacing_mark | :spacing_mark | :enclosing_mark
}

pub fn word_list(vocabulary: Str) -> List<Text> { vocabulary.words().map(word => "{word}") }

pub fn mentions(words: [Text], vocabulary: [Text]) -> Bool {
  vocabulary.any(known => words.has(known))
}

// What one of a reader's words is worth, if it's a number.
pub fn number_of(word: Str) -> Int? {
  // To a reader, a number that's too long to take in is simply the most there is.
  if word.bytes.all(byte => byte.is_digit()) { return word.to_int() else Int.max_value() }
  match word {
    "dozen" => 12
    "thirty" => 30
    "forty" => 40
    "fifty" => 50
    "hundred" => 100
    "thousand" => 1000
    else => small_numbers.find(word)
  }
}

const small_numbers = word_list("""
  zero one two three four five six seven eight nine ten eleven twelve thirteen fourteen fifteen
  sixteen seventeen eighteen nineteen twenty
  """)
