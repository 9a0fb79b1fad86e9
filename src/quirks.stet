// How a copyist's beliefs, and their eyesight, get into a letter.
import random { Rng }
import ./archive { Motive }
import ./sentence { Kind, Phrase, Positive, Sentence, Unit }
import ./town { Hope, Person, Temper, pick }

pub type Retelling = struck_out(Motive) | reworded(List<Phrase>, Motive)

const strike_chance = 0.3
const belief_chance = 0.35
const word_slip_chance = 0.012
const name_slip_chance = 0.08

// Makes at most one change to a sentence, so that each change has one motive.
pub fn retell(person: Person, sentence: Sentence, edit rng: Rng) -> Retelling? {
  claim if result is some(:reworded(phrases, _)) {
    Sentence { ..sentence, phrases }.text() != sentence.text()
  }

  claim if result is some(:struck_out(motive) | :reworded(_, motive)) {
    motive is not :lost_patience | :thought_wordy | :skipped
  }

  if objection(person.temper, sentence.kind) is some(motive) and rng.chance(strike_chance) {
    return :struck_out(motive)
  }

  for at, phrase in sentence.phrases {
    (altered, motive) = alter(person, phrase, edit rng) else continue
    var retold = sentence
    retold.phrases[at] = altered
    if retold.text().equals_no_case_ascii(sentence.text()) { continue }
    return :reworded(retold.phrases, motive)
  }

  none
}

table objection(temper: Temper, kind: Kind) -> Motive? {
  :skeptical | :origin or :charm => :doubted
  _          | _                 => none
}

fn alter(person: Person, phrase: Phrase, edit rng: Rng) -> (Phrase, Motive)? {
  slip_chance = if phrase is :detail(:name | :place, _) {
    name_slip_chance
  } else {
    word_slip_chance
  }

  if rng.chance(slip_chance) { return (try misread(phrase, edit rng), :misread) }
  if not rng.chance(belief_chance) { return none }
  match (person.temper, phrase) {
    (:devout, :detail(:name, name)) if not name.starts_with("Saint ") =>
      (:detail(:name, "Saint {try name.words().last()}"), :hallowed)
    (:homebound, :detail(:place, _)) => (:detail(:place, pick(edit rng, landmarks)), :localized)
    (:anxious, :detail(:doom, doom)) if not dire_fates.has(doom) =>
      (:detail(:doom, pick(edit rng, dire_fates)), :feared)
    (:kindly, :detail(:doom, doom)) if not mild_fates.has(doom) =>
      (:detail(:doom, pick(edit rng, mild_fates)), :softened)
    (_, :detail(:boon, _)) if person.temper is :dreamy or rng.chance(0.25) =>
      (:detail(:boon, pick(edit rng, desires(person.hope))), :wished)
    (_, :amount(unit, number)) => {
      (recounted, motive) = try recount(person.temper, unit, number)
      (:amount(unit, recounted), motive)
    }
    else => none
  }
}

// A number that's too big to improve on is copied as it is.
fn recount(temper: Temper, unit: Unit, number: Positive) -> (Positive, Motive)? {
  match (temper, unit) {
    (:gossipy, :times | :years) => (try number.checked_mul(3), :exaggerated)
    (:gossipy, :copies | :friends) => (try number.checked_add(2), :exaggerated)
    (:thrifty, :copies | :friends) => (number - number / 3, :economized)
    (:anxious, :days) => (number - number / 2, :feared)
    else => none
  }
}

fn misread(phrase: Phrase, edit rng: Rng) -> Phrase? {
  match phrase {
    :detail(:name, name) => :detail(:name, try swap_vowel(name, edit rng))
    :detail(:place, place) => :detail(:place, try swap_vowel(place, edit rng))
    :detail(topic, text) => :detail(topic, try swap_word(text))
    :fixed(text) => :fixed(try swap_word(text))
    :aside(text) => :aside(try swap_word(text))
    :amount(_, _) => none
  }
}

// Misspells the last word of a name.
fn swap_vowel(name: Str, edit rng: Rng) -> Text? {
  start = name.find_last(' ') else 0
  places = List.filled_by(name.size, at => at).filter(at => at >= start and "aeiou".has(name[at]))
  place = try rng.choice(places)
  "{name[..place]}{Char(pick(edit rng, "aeiou".bytes))}{name[place + 1..]}"
}

fn swap_word(text: Str) -> Text? {
  var words = text.split(' ').list()
  at = try words.find_where(word => lookalike(word) is not none)
  words[at] = try lookalike(words[at])
  words.join(" ")
}

// Some of these change what a letter offers, and so who passes it on.
table lookalike(word: Str) -> Str? {
  "angel"   => "angler"
  "barn"    => "baron"
  "chain"   => "chair"
  "gold"    => "cold"
  "harvest" => "harpist"
  "health"  => "wealth"
  "wealth"  => "health"
  "heart"   => "hearth"
  "hens"    => "pens"
  "house"   => "horse"
  "letter"  => "lettuce"
  "love"    => "gloves"
  "luck"    => "duck"
  "money"   => "honey"
  "pillow"  => "willow"
  "purse"   => "nurse"
  "wedding" => "weeding"
  "world"   => "wood"
  else      => none
}

table desires(hope: Hope) -> List<Text> {
  :money      => ["a purse that never empties", "an end to every debt", "gold by the bucket"]
  :love       => ["a faithful sweetheart", "a June wedding", "the love you gave up on"]
  :health     => ["the health of an ox", "a cure for what ails you", "a winter without a cough"]
  :homecoming => ["word from one long absent", "a ship safe home", "a reunion at your own table"]
  :harvest    => ["a barn full to the rafters", "a prize marrow", "the harvest of a lifetime"]
}

// What someone of this temper may add at the foot of a letter.
pub table postscripts(temper: Temper) -> List<Text> {
  :devout    => ["An angel counts every stamp", "Say a prayer as you seal it"]
  :anxious   => ["Beware of leaving this in the house overnight", "Hurry, oh do hurry"]
  :gossipy   => ["The whole town is talking of it", "Every word is true, or nearly"]
  :thrifty   => ["An old envelope will do, and saves money", "Deliver it by hand today"]
  :kindly    => ["With love, whoever you are", "Wrap up warm and mind your health"]
  :homebound => ["It works best within the parish", "There is no luck like home luck"]
  :skeptical => ["This is probably nonsense", "Results may be coincidental"]
  :dreamy    => ["Keep it under your pillow until midnight", "Green ink is the ancient way"]
}

const landmarks: List<Text> = [
  "our own Mill Lane",
  "the parish almshouse",
  "the town gasworks",
  "our old tollhouse",
]

const dire_fates: List<Text> = [
  "lost house, horse and hair in a single night",
  "was drowned in a very small pond",
  "died twice",
  "caught fire at a christening",
]

const mild_fates: List<Text> = [
  "mislaid a glove",
  "felt a little sorry",
  "had a rather dull Tuesday",
]
