// A sentence of a chain letter. It's kept in phrases, so that a copyist can swap a detail or drop a
// flourish and leave good grammar behind.
import unicode

pub type Kind = origin | promise | testimonial | warning | instruction | charm

pub type Positive = Int where it >= 1

// What a detail stands for.
pub type Topic = name | place | boon | doom | luck

pub table Unit | one: Str | many: Str {
  copies       | "copy"   | "copies"
  friends      | "friend" | "friends"
  days         | "day"    | "days"
  times        | "time"   | "times"
  years        | "year"   | "years"
}

pub type Phrase =
  | fixed(Text)
  | aside(Text)  // The sentence means the same without it.
  | detail(Topic, Text)
  | amount(Unit, Positive)

// Follows a sentence through every rewording. It's the generation of the copy that first had the
// sentence, and a number that its writer used once, so no line of descent has the same id twice.
pub data SentenceId { generation: Int, serial: Int }

pub data Sentence { id: SentenceId, kind: Kind, phrases: List<Phrase> }

pub spec fn has_id(letter: [Sentence], id: SentenceId) -> Bool {
  any sentence in letter { sentence.id == id }
}

pub spec fn has_distinct_ids(letter: [Sentence]) -> Bool {
  letter.all_distinct(sentence => sentence.id)
}

pub spec fn is_older_than(letter: [Sentence], generation: Int) -> Bool {
  every sentence in letter { sentence.id.generation < generation }
}

// Each sentence has an id to itself, which is either from the parent or new in this generation.
pub spec fn has_sound_ids(letter: [Sentence], parent: [Sentence], generation: Int) -> Bool {
  has_distinct_ids(letter) and every sentence in letter {
    has_id(parent, sentence.id) or sentence.id.generation == generation
  }
}

pub fn Phrase.text(self) -> Text {
  match self {
    :fixed(text) | :aside(text) | :detail(_, text) => text
    :amount(unit, number) => "{number} {if number == 1 { unit.one } else { unit.many }}"
  }
}

const closing_marks = ".!?…,;:—。！？"
const quotes_and_brackets = "\"'”’»)]"

// The sentence as it stands on the page, with a capital, and a full stop if it has no other mark.
pub fn Sentence.text(self) -> Text {
  text = capitalized(@phrases.map(phrase => phrase.text()).join(""))
  (inside, _) = unicode.split_suffix_where(text, char => quotes_and_brackets.chars.has(char))
  is_closed = inside.chars.last() is some(char) and closing_marks.chars.has(char)
  if is_closed { text } else { "{text}." }
}

// What the sentence says, without its asides.
pub fn Sentence.gist(self) -> List<Phrase> { @phrases.filter(phrase => phrase is not :aside(_)) }

pub fn find_by_id(letter: [Sentence], id: SentenceId) -> read Sentence? {
  letter.first_where(sentence => sentence.id == id)
}

// The code's own test. Claims use `has_id`, so that a slip here can't change them too.
pub fn contains_id(letter: [Sentence], id: SentenceId) -> Bool {
  claim result == has_id(letter, id)

  letter.any(sentence => sentence.id == id)
}

// All that a reader sees of a letter.
pub fn wording(letter: [Sentence]) -> List<Text> {
  claim result.size == letter.size and every at, text in result { text == letter[at].text() }

  letter.map(sentence => sentence.text())
}

pub fn word_count(text: Str) -> Int { text.words().count() }

pub fn capitalized(text: Str) -> Text {
  var written = ""
  for char in text.chars {
    written.push_char(if written.is_empty() { unicode.title_char(char) } else { char })
  }

  written
}
