// Whether a reader passes a letter on. They're given its plain text and nothing else about it: no
// ancestors, no sentence kinds and no dice.
import ./requests { copies_asked, has_live_number, request_in }
import ./sentence { word_count }
import ./town { Hope, Person, Temper }
import ./words { mentions, number_of, plain_words, word_list }

// All that a reader brings to a letter.
pub data Reader {
  person: Person,
  friend_names: List<Text> = [],
  // The sentences that they last passed on, which no longer move them.
  remembered: List<Text> = [],
  is_weary: Bool = false,
  feels_lucky: Bool = false,
}

// What can sway a reader.
pub table Lure | reason: Str {
  hope         | "it spoke of the very thing they hope for"
  friend       | "it had a friend's name in it"
  dread        | "they didn't dare break the chain"
  faith        | "it seemed a holy thing"
  home         | "it spoke of their own town"
  witness      | "somebody swore that it worked"
  antiquity    | "it had come such a long way"
  deadline     | "there was no time to think"
}

pub table Excuse | reason: Str {
  weary          | "had copied one too lately"
  unasked        | "saw no instruction to pass it on"
  too_long       | "lost patience before the end"
  stale          | "had tried those very words before"
  too_much_work  | "balked at so many copies"
  offended       | "took against its threats or its piety"
  unmoved        | "found too little in it to hope for or fear"
}

pub type Verdict = passes(copies: Int, Lure) | drops(Excuse)

pub fn Verdict.outcome(self) -> Text {
  match self {
    :passes(copies, lure) => "sent {copies.with_noun("copy", "copies")}: {lure.reason}"
    :drops(excuse) => "dropped it: they {excuse.reason}"
  }
}

// The appeal that it takes to make anyone pick up a pen.
const inertia = 4

pub fn judge(reader: Reader, wording: [Text]) -> Verdict {
  // Nobody passes a letter on unless their own copy asks them to, or sends more than it asks for.
  claim if result is :passes(copies, _) {
    any text in wording { request_in(text) is some(asked) and copies <= asked }
  }

  // They send the count that it gives, as far as their friends go.
  claim if result is :passes(copies, _) {
    copies_asked(wording) is some(asked) and copies == min(asked, reader.person.friends.size)
  }

  // Nobody obeys a number in a canceled clause.
  claim if result is :passes(copies, _) and copies != min(3, reader.person.friends.size) {
    any text in wording {
      any number: Int {
        has_live_number(text, number) and copies == min(number, reader.person.friends.size)
      }
    }
  }

  // That count is the work that they weigh against the letter's appeal.
  claim if not reader.is_weary and copies_asked(wording) is some(asked) {
    (result is :passes(_, _))
      == (appeal(reader, lures_felt(reader, wording)) >= effort(reader, asked))
  }

  // No wording can talk anyone into a hundred copies.
  claim if copies_asked(wording) is some(asked) and asked >= 100 { result is :drops(_) }

  // What swayed them is in their own copy.
  claim if result is :passes(_, lure) {
    any text in wording { has_lure(reader, text, lure) }
  }

  claim (result == :drops(:weary)) == reader.is_weary

  if reader.is_weary { return :drops(:weary) }

  // Even someone who skims finds out what's wanted of them.
  asked = copies_asked(wording) else return :drops(:unasked)
  needed = effort(reader, asked)
  felt = lures_felt(reader, wording)
  strongest = felt.min_by(lure => -weight(lure, reader.person.temper))
  if strongest is some(lure) and appeal(reader, felt) >= needed {
    return :passes(min(asked, reader.person.friends.size), lure)
  }

  welcome = felt.filter(lure => weight(lure, reader.person.temper) > 0)
  if appeal(reader, felt) >= inertia { return :drops(:too_much_work) }
  if appeal(reader, welcome) >= needed { return :drops(:offended) }
  if appeal(reader, lures(reader, heeded(reader, wording))) >= needed { return :drops(:stale) }
  if appeal(reader, lures(reader, wording)) >= needed { return :drops(:too_long) }
  :drops(:unmoved)
}

// The appeal that it takes to make a reader send this many copies.
fn effort(reader: Reader, copies: Int) -> Int {
  inertia + copies / (if reader.person.temper is :thrifty { 4 } else { 6 })
}

// The lures in the sentences that a reader gets to, and hasn't tried before.
fn lures_felt(reader: Reader, wording: [Text]) -> List<Lure> {
  lures(reader, heeded(reader, wording).filter(text => not reader.remembered.has(text)))
}

fn heeded(reader: Reader, wording: [Text]) -> [Text] {
  wording[..sentences_read(reader.person.patience, wording)]
}

// How many sentences someone starts on before their patience runs out.
fn sentences_read(patience: Int, wording: [Text]) -> Size {
  var words = 0
  for at, text in wording {
    if words >= patience { return at }
    words += word_count(text)
  }

  wording.size
}

// How much one sentence means to a reader.
pub fn interest(reader: Reader, text: Text) -> Int { total_weight(reader, lures(reader, [text])) }

fn appeal(reader: Reader, felt: [Lure]) -> Int {
  total_weight(reader, felt) + (if reader.feels_lucky { 2 } else { 0 })
}

fn total_weight(reader: Reader, felt: [Lure]) -> Int {
  felt.sum(lure => weight(lure, reader.person.temper))
}

table weight(lure: Lure, temper: Temper) -> Int {
  :hope      | _          => 3
  :friend    | :skeptical => 4
  :friend    | _          => 2
  :dread     | :anxious   => 4
  :dread     | :skeptical => -2
  :dread     | :kindly    => -1
  :faith     | :devout    => 4
  :faith     | :skeptical => -2
  :home      | :homebound => 3
  :witness   | :gossipy   => 3
  :antiquity | :dreamy    => 3
  _          | :skeptical => 0
  _          | _          => 1
}

// Each lure counts once, however often a letter repeats it.
fn lures(reader: Reader, wording: [Text]) -> List<Lure> {
  claim every lure in result {
    any text in wording { has_lure(reader, text, lure) }
  }

  // Repetition can't raise a letter's appeal without limit.
  claim total_weight(reader, result) <= 14 by {
    spec temper = reader.person.temper
    filter_sum(
      Lure.all,
      lure => wording.any(text => has_lure(reader, text, lure)),
      lure => max(weight(lure, temper), 0),
    )
    sum_le(result, lure => weight(lure, temper), lure => max(weight(lure, temper), 0))
    prove Lure.all.sum(lure => max(weight(lure, temper), 0)) <= 14 by { cases temper }
  }

  Lure.all.filter(lure => wording.any(text => has_lure(reader, text, lure)))
}

fn has_lure(reader: Reader, text: Str, lure: Lure) -> Bool {
  words = plain_words(text)
  match lure {
    :hope => mentions(words, hopeful_words(reader.person.hope))
    :friend => reader.friend_names.any(name => words.has(name.lower_ascii()))
    :dread => mentions(words, dreadful_words)
    :faith => mentions(words, holy_words)
    :home => mentions(words, local_words)
    :witness => mentions(words, swearing_words)
    :antiquity => mentions(words, ancient_words)
    :deadline => mentions(words, hasty_words) or has_near_deadline(words)
  }
}

// Whether any number of a week or less stands right before "day" or "days".
fn has_near_deadline(words: [Text]) -> Bool {
  for at in 1..words.size {
    if day_words.has(words[at]) and number_of(words[at - 1]) is some(days) and days <= 7 {
      return true
    }
  }

  false
}

table hopeful_words(hope: Hope) -> [Text] {
  :money      => money_words
  :love       => love_words
  :health     => health_words
  :homecoming => homecoming_words
  :harvest    => harvest_words
}

const money_words =
  word_list("money gold silver rich riches wealth purse debt debts pounds shillings legacy")

const love_words =
  word_list("love sweetheart wedding marry married kiss kissed heart admirer valentine")

const health_words = word_list("health healthy cure cured heal healed fever cough ache aches")
const homecoming_words = word_list("home homecoming absent return returns returned reunion")
const harvest_words = word_list("harvest crop crops barn barns garden hens orchard marrow barley")

const dreadful_words = word_list("""
  beware curse cursed lose lost ruin ruined doom misfortune die died dead death drowned fire woe
  """)

const holy_words =
  word_list("saint god heaven pray prayer bless blessed blessing angel angels amen holy")

const local_words = word_list("our parish town neighbor neighbors neighbour neighbours")
const swearing_words = word_list("i true swear witness witnesses")
const ancient_words = word_list("world years ancient century centuries")
const hasty_words = word_list("today tonight midnight hurry")
const day_words = word_list("day days")
