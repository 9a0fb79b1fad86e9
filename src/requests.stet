// Whether a letter asks for copies, and for how many. README.md gives the rule.
import unicode
import ./words { mentions, number_of, plain_words, word_list }

// What a reader sends if the letter gives no count.
const customary_copies = 3

const asking_words = word_list("send copy copies pass post mail forward share")

const counted_words =
  word_list("copy copies friend friends people persons others neighbors neighbours times")

const time_words =
  word_list("minute minutes hour hours day days week weeks month months year years")

// What cancels an asking word, from before it and from after it.
const canceling_before = word_list("not never no")
const canceling_after = word_list("no nothing")

const clause_marks = ".,;:!?…—"

// A word of a sentence, and whether the clause that it stands in is canceled.
data Word { text: Text, is_canceled: Bool }

// The last instruction that gives a count wins, so a passing mention of the post can't undo it.
pub fn copies_asked(wording: [Text]) -> Int? {
  claim (result is none) == every text in wording { request_in(text) is none }
  claim every at, text in wording {
    if gives_count(text)
        and every later in at + 1..wording.size { not gives_count(wording[later]) } {
      result == count_in(words_of(text))
    }
  }

  claim if every text in wording { not gives_count(text) } { result is none or result == 3 }

  requests = wording.filter(text => asks_for_copies(text))
  numbered = requests.last_where(text => count_in(words_of(text)) is not none)
  request_in(try (numbered else requests.last()))
}

spec fn gives_count(text: Text) -> Bool {
  request_in(text) is not none and count_in(words_of(text)) is not none
}

pub fn asks_for_copies(text: Str) -> Bool { request_in(text) is not none }

// How many copies a sentence asks for, or none if it isn't an instruction to pass the letter on.
pub fn request_in(text: Str) -> Int? {
  // One clause is enough to ask, and no word in another can cancel it.
  claim (result is not none)
    == (count_in(words_of(text)) != 0 and any clause in clauses_of(text) { asks(clause) })

  claim if result is some(copies) { copies == 3 or has_live_number(text, copies) }

  words = words_of(text)
  if not words.any(word => asking_words.has(word.text) and not word.is_canceled) { return none }
  copies = count_in(words) else customary_copies
  if copies > 0 { copies } else { none }
}

spec fn asks(clause: [Text]) -> Bool {
  not cancels_itself(clause) and any word in clause { asking_words.has(word) }
}

// The number stands in a clause that isn't canceled.
pub spec fn has_live_number(text: Str, number: Int) -> Bool {
  any clause in clauses_of(text) {
    not cancels_itself(clause) and any word in clause { number_of(word) == number }
  }
}

// A canceled clause's words keep their places, since a count is read across the whole sentence.
fn words_of(text: Str) -> List<Word> {
  // Each word is marked by its own clause, and by no other.
  claim every clause in clauses_of(text) {
    every word in clause {
      result.has(Word { text: word, is_canceled: cancels_itself(clause) })
    }
  }

  claim every word in result {
    any clause in clauses_of(text) {
      clause.has(word.text) and word.is_canceled == cancels_itself(clause)
    }
  }

  var words = List<Word>()
  for clause in clauses_of(text) {
    is_canceled = cancels_itself(clause)
    words.append(clause.map(word => Word { text: word, is_canceled }))
  }

  words
}

fn clauses_of(text: Str) -> List<List<Text>> {
  unicode.split_where(text, char => clause_marks.chars.has(char)).map(clause => plain_words(clause))
}

fn cancels_itself(clause: [Text]) -> Bool {
  verb = clause.find_where(word => asking_words.has(word)) else return false
  mentions(clause[..verb].last_items(2), canceling_before)
    or mentions(clause[verb + 1..].first_items(1), canceling_after)
}

// The first number in a sentence that counts copies, or the people to send them to.
fn count_in(words: [Word]) -> Int? {
  claim (result is none) == every at in 0..words.size { not is_count(words, at) }
  claim every at, word in words {
    if is_count(words, at) and every earlier in 0..at { not is_count(words, earlier) } {
      result == number_of(word.text)
    }
  }

  for at, word in words {
    if word.is_canceled { continue }
    number = number_of(word.text) else continue
    for later in words[at + 1..].first_items(5) {
      next = later.text
      if counted_words.has(next) { return number }
      if number_of(next) is not none or asking_words.has(next) or time_words.has(next) { break }
    }
  }

  none
}

// The rule for a count, as README.md gives it.
spec fn is_count(words: [Word], at: Int) -> Bool {
  0 <= at < words.size
    and not words[at].is_canceled
    and number_of(words[at].text) is not none
    and any end in at + 1..min(at + 6, words.size) {
      counted_words.has(words[end].text) and every between in at + 1..end {
        number_of(words[between].text) is none
          and not asking_words.has(words[between].text)
          and not time_words.has(words[between].text)
      }
    }
}
