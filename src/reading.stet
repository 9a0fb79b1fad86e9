// Whether a reader passes a letter on. They're given its plain text and nothing else about it: no
// ancestors, no sentence kinds and no dice.
import unicode
import ./sentence { word_count }
import ./town { Hope, Person, Temper }

// All that a reader brings to a letter.
pub data Reader {
  person: Person,
  friend_names: List<Text> = [],
  // The sentences that they last passed on, which no longer move them.
  remembered: List<Text> = [],
  is_weary: Bool = false,
  feels_lucky: Bool = false,
}

// What can sway a reader.
pub table Lure | reason: Str {
  hope         | "it spoke of the very thing they hope for"
  friend       | "it had a friend's name in it"
  dread        | "they didn't dare break the chain"
  faith        | "it seemed a holy thing"
  home         | "it spoke of their own town"
  witness      | "somebody swore that it worked"
  antiquity    | "it had come such a long way"
  deadline     | "there was no time to think"
}

pub table Excuse | reason: Str {
  weary          | "had copied one too lately"
  unasked        | "saw no instruction to pass it on"
  too_long       | "lost patience before the end"
  stale          | "had tried those very words before"
  too_much_work  | "balked at so many copies"
  offended       | "took against its threats or its piety"
  unmoved        | "found too little in it to hope for or fear"
}

pub type Verdict = passes(copies: Int, Lure) | drops(Excuse)

pub fn Verdict.outcome(self) -> Text {
  match self {
    :passes(copies, lure) => "sent {copies.with_noun("copy", "copies")}: {lure.reason}"
    :drops(excuse) => "dropped it: they {excuse.reason}"
  }
}

// The appeal that it takes to make anyone pick up a pen.
const inertia = 4

// What a reader sends if the letter gives no count.
const customary_copies = 3

const asking_words = word_list("send copy copies pass post mail forward share")

const counted_words =
  word_list("copy copies friend friends people persons others neighbors neighbours times")

const time_words =
  word_list("minute minutes hour hours day days week weeks month months year years")

const clause_marks = ".,;:!?…—"

// A word of a sentence, and whether the clause that it stands in is canceled.
data Word { text: Text, is_canceled: Bool }

pub fn judge(reader: Reader, wording: [Text]) -> Verdict {
  // Nobody passes a letter on unless their own copy asks them to, or sends more than it asks for.
  claim if result is :passes(copies, _) {
    any text in wording { request_in(text) is some(asked) and copies <= asked }
  }

  // They send the count that it gives, as far as their friends go.
  claim if result is :passes(copies, _) {
    copies_asked(wording) is some(asked) and copies == min(asked, reader.person.friends.size)
  }

  // Nobody obeys a number in a canceled clause.
  claim if result is :passes(copies, _) and copies != min(3, reader.person.friends.size) {
    any text in wording {
      any number: Int {
        has_live_number(text, number) and copies == min(number, reader.person.friends.size)
      }
    }
  }

  // That count is the work that they weigh against the letter's appeal.
  claim if not reader.is_weary and copies_asked(wording) is some(asked) {
    (result is :passes(_, _))
      == (appeal(reader, lures_felt(reader, wording)) >= effort(reader, asked))
  }

  // No wording can talk anyone into a hundred copies.
  claim if copies_asked(wording) is some(asked) and asked >= 100 { result is :drops(_) }

  // What swayed them is in their own copy.
  claim if result is :passes(_, lure) {
    any text in wording { has_lure(reader, text, lure) }
  }

  claim (result == :drops(:weary)) == reader.is_weary

  if reader.is_weary { return :drops(:weary) }

  // Even someone who skims finds out what's wanted of them.
  asked = copies_asked(wording) else return :drops(:unasked)
  needed = effort(reader, asked)
  felt = lures_felt(reader, wording)
  strongest = felt.min_by(lure => -weight(lure, reader.person.temper))
  if strongest is some(lure) and appeal(reader, felt) >= needed {
    return :passes(min(asked, reader.person.friends.size), lure)
  }

  welcome = felt.filter(lure => weight(lure, reader.person.temper) > 0)
  if appeal(reader, felt) >= inertia { return :drops(:too_much_work) }
  if appeal(reader, welcome) >= needed { return :drops(:offended) }
  if appeal(reader, lures(reader, heeded(reader, wording))) >= needed { return :drops(:stale) }
  if appeal(reader, lures(reader, wording)) >= needed { return :drops(:too_long) }
  :drops(:unmoved)
}

// The appeal that it takes to make a reader send this many copies.
fn effort(reader: Reader, copies: Int) -> Int {
  inertia + copies / (if reader.person.temper is :thrifty { 4 } else { 6 })
}

// The lures in the sentences that a reader gets to, and hasn't tried before.
fn lures_felt(reader: Reader, wording: [Text]) -> List<Lure> {
  lures(reader, heeded(reader, wording).filter(text => not reader.remembered.has(text)))
}

fn heeded(reader: Reader, wording: [Text]) -> [Text] {
  wording[..sentences_read(reader.person.patience, wording)]
}

// How many sentences someone starts on before their patience runs out.
fn sentences_read(patience: Int, wording: [Text]) -> Size {
  var words = 0
  for at, text in wording {
    if words >= patience { return at }
    words += word_count(text)
  }

  wording.size
}

// How much one sentence means to a reader.
pub fn interest(reader: Reader, text: Text) -> Int { total_weight(reader, lures(reader, [text])) }

fn appeal(reader: Reader, felt: [Lure]) -> Int {
  total_weight(reader, felt) + (if reader.feels_lucky { 2 } else { 0 })
}

fn total_weight(reader: Reader, felt: [Lure]) -> Int {
  felt.sum(lure => weight(lure, reader.person.temper))
}

table weight(lure: Lure, temper: Temper) -> Int {
  :hope      | _          => 3
  :friend    | :skeptical => 4
  :friend    | _          => 2
  :dread     | :anxious   => 4
  :dread     | :skeptical => -2
  :dread     | :kindly    => -1
  :faith     | :devout    => 4
  :faith     | :skeptical => -2
  :home      | :homebound => 3
  :witness   | :gossipy   => 3
  :antiquity | :dreamy    => 3
  _          | :skeptical => 0
  _          | _          => 1
}

// Each lure counts once, however often a letter repeats it.
fn lures(reader: Reader, wording: [Text]) -> List<Lure> {
  claim every lure in result {
    any text in wording { has_lure(reader, text, lure) }
  }

  // Repetition can't raise a letter's appeal without limit.
  claim total_weight(reader, result) <= 14 by {
    spec temper = reader.person.temper
    filter_sum(
      Lure.all,
      lure => wording.any(text => has_lure(reader, text, lure)),
      lure => max(weight(lure, temper), 0),
    )
    sum_le(result, lure => weight(lure, temper), lure => max(weight(lure, temper), 0))
    prove Lure.all.sum(lure => max(weight(lure, temper), 0)) <= 14 by { cases temper }
  }

  Lure.all.filter(lure => wording.any(text => has_lure(reader, text, lure)))
}

fn has_lure(reader: Reader, text: Str, lure: Lure) -> Bool {
  words = plain_words(text)
  match lure {
    :hope => mentions(words, hopeful_words(reader.person.hope))
    :friend => reader.friend_names.any(name => words.has(name.lower_ascii()))
    :dread => mentions(words, dreadful_words)
    :faith => mentions(words, holy_words)
    :home => mentions(words, "our parish town neighbor neighbors neighbour neighbours")
    :witness => mentions(words, "i true swear witness witnesses")
    :antiquity => mentions(words, "world years ancient century centuries")
    :deadline => mentions(words, "today tonight midnight hurry") or has_near_deadline(words)
  }
}

table hopeful_words(hope: Hope) -> Str {
  :money      => "money gold silver rich riches wealth purse debt debts pounds shillings legacy"
  :love       => "love sweetheart wedding marry married kiss kissed heart admirer valentine"
  :health     => "health healthy cure cured heal healed fever cough ache aches"
  :homecoming => "home homecoming absent return returns returned reunion"
  :harvest    => "harvest crop crops barn barns garden hens orchard marrow barley"
}

const dreadful_words = """
  beware curse cursed lose lost ruin ruined doom misfortune die died dead death drowned fire woe
  """

const holy_words = "saint god heaven pray prayer bless blessed blessing angel angels amen holy"

// The last instruction that gives a count wins, so a passing mention of the post can't undo it.
fn copies_asked(wording: [Text]) -> Int? {
  claim (result is none) == every text in wording { not asks_for_copies(text) }
  claim every at, text in wording {
    if gives_count(text)
        and every later in at + 1..wording.size { not gives_count(wording[later]) } {
      result == count_in(words_of(text))
    }
  }

  claim if every text in wording { not gives_count(text) } { result is none or result == 3 }

  requests = wording.filter(text => asks_for_copies(text))
  numbered = requests.last_where(text => count_in(words_of(text)) is not none)
  request_in(try (numbered else requests.last()))
}

spec fn gives_count(text: Text) -> Bool {
  asks_for_copies(text) and count_in(words_of(text)) is not none
}

pub fn asks_for_copies(text: Str) -> Bool { request_in(text) is not none }

// How many copies a sentence asks for, or none if it isn't an instruction to pass the letter on.
pub fn request_in(text: Str) -> Int? {
  // One clause is enough to ask, and no word in another can cancel it.
  claim (result is not none)
    == (count_in(words_of(text)) != 0 and any clause in clauses_of(text) { asks(clause) })

  claim if result is some(copies) { copies == 3 or has_live_number(text, copies) }

  words = words_of(text)
  if not words.any(word => asking_words.has(word.text) and not word.is_canceled) { return none }
  copies = count_in(words) else customary_copies
  if copies > 0 { copies } else { none }
}

spec fn asks(clause: [Text]) -> Bool {
  not cancels_itself(clause) and any word in clause { asking_words.has(word) }
}

// The number stands in a clause that isn't canceled.
spec fn has_live_number(text: Str, number: Int) -> Bool {
  any clause in clauses_of(text) {
    not cancels_itself(clause) and any word in clause { number_of(word) == number }
  }
}

// A canceled clause's words keep their places, since a count is read across the whole sentence.
fn words_of(text: Str) -> List<Word> {
  // Each word is marked by its own clause, and by no other.
  claim every clause in clauses_of(text) {
    every word in clause {
      result.has(Word { text: word, is_canceled: cancels_itself(clause) })
    }
  }

  claim every word in result {
    any clause in clauses_of(text) {
      clause.has(word.text) and word.is_canceled == cancels_itself(clause)
    }
  }

  var words = List<Word>()
  for clause in clauses_of(text) {
    is_canceled = cancels_itself(clause)
    words.append(clause.map(word => Word { text: word, is_canceled }))
  }

  words
}

fn clauses_of(text: Str) -> List<List<Text>> {
  unicode.split_where(text, char => clause_marks.chars.has(char)).map(clause => plain_words(clause))
}

fn cancels_itself(clause: [Text]) -> Bool {
  verb = clause.find_where(word => asking_words.has(word)) else return false
  mentions(clause[..verb].last_items(2), "not never no")
    or mentions(clause[verb + 1..].first_items(1), "no nothing")
}

// The first number in a sentence that counts copies, or the people to send them to.
fn count_in(words: [Word]) -> Int? {
  claim (result is none) == every at in 0..words.size { not is_count(words, at) }
  claim every at, word in words {
    if is_count(words, at) and every earlier in 0..at { not is_count(words, earlier) } {
      result == number_of(word.text)
    }
  }

  for at, word in words {
    if word.is_canceled { continue }
    number = number_of(word.text) else continue
    for later in words[at + 1..].first_items(5) {
      next = later.text
      if counted_words.has(next) { return number }
      if number_of(next) is not none or asking_words.has(next) or time_words.has(next) { break }
    }
  }

  none
}

// The rule for a count, as README.md gives it.
spec fn is_count(words: [Word], at: Int) -> Bool {
  0 <= at < words.size
    and not words[at].is_canceled
    and number_of(words[at].text) is not none
    and any end in at + 1..min(at + 6, words.size) {
      counted_words.has(words[end].text) and every between in at + 1..end {
        number_of(words[between].text) is none
          and not asking_words.has(words[between].text)
          and not time_words.has(words[between].text)
      }
    }
}

// Whether any number of a week or less stands right before "day" or "days".
fn has_near_deadline(words: [Text]) -> Bool {
  for at in 1..words.size {
    if is_among(words[at], "day days") and number_of(words[at - 1]) is some(days) and days <= 7 {
      return true
    }
  }

  false
}

fn number_of(word: Str) -> Int? {
  // To a reader, a number that's too long to take in is simply the most there is.
  if word.bytes.all(byte => byte.is_digit()) { return word.to_int() else Int.max_value() }
  match word {
    "dozen" => 12
    "thirty" => 30
    "forty" => 40
    "fifty" => 50
    "hundred" => 100
    "thousand" => 1000
    else => small_numbers.find(word)
  }
}

const small_numbers = word_list("""
  zero one two three four five six seven eight nine ten eleven twelve thirteen fourteen fifteen
  sixteen seventeen eighteen nineteen twenty
  """)

// The ways that people type n't.
const contractions = word_list("n't n’t n‘t nʼt n`t n´t")

// The words in lower case, without their punctuation. "Don't" is "don" and "not".
fn plain_words(text: Str) -> List<Text> {
  var plain = text.lower_ascii()
  for contraction in contractions {
    if plain.contains(contraction) { plain = plain.replace(contraction, "n not") }
  }

  unicode
    .split_where(plain, char => not unicode.is_letter(char) and not char.is_digit())
    .filter(word => not word.is_empty())
    .map(word => "{word}")
}

fn mentions(words: [Text], vocabulary: Str) -> Bool {
  vocabulary.words().any(known => words.any(word => word == known))
}

fn is_among(word: Str, vocabulary: Str) -> Bool { vocabulary.words().has(word) }

fn word_list(vocabulary: Str) -> List<Text> { vocabulary.words().map(word => "{word}") }
