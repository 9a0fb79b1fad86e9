// Strokes of luck, and the testimonials that tell of them.
import random { Rng }
import ./sentence { Phrase }
import ./town { Person, pick }

// `event` follows the word "I".
pub data Luck { day: Int, event: Text }

// Luck that came this many days before a letter still seems to be the letter's doing.
const coincidence_days = 7

pub fn draw(edit rng: Rng, day: Int) -> Luck { Luck { day, event: pick(edit rng, events) } }

// The luck in someone's diary that they'd put down to a letter that arrived on this day.
pub fn coincidence(diary: [Luck], arrived: Int) -> Luck? {
  claim if result is some(luck) { diary.has(luck) and luck.day >= arrived - 7 }
  claim (result is not none) == any luck in diary { luck.day >= arrived - 7 }

  diary.last_where(luck => luck.day >= arrived - coincidence_days)
}

// The phrases say who had this luck, what it was and when it came, and nothing else.
pub spec fn tells_of(phrases: [Phrase], person: Person, luck: Luck, arrived: Int) -> Bool {
  phrases
      is [:detail(:name, name), :aside(trade), :fixed(verb), :detail(:luck, event), :aside(timing)]
    and name == person.first_name + " " + person.surname
    and trade == ", " + person.trade + ","
    and verb == " writes: I "
    and event == luck.event
    and timing == ", " + true_timing(luck.day, arrived)
}

spec fn true_timing(day: Int, arrived: Int) -> [u8] {
  if day > arrived {
    return "just " + in_days(day - arrived) + " after this letter came"
  }

  if day < arrived {
    return in_days(arrived - day) + " before this letter came, as if it knew"
  }

  "the very day this letter came"
}

spec fn in_days(days: Int) -> [u8] {
  decimal_with_commas(days) + if days == 1 { " day" } else { " days" }
}

pub fn testimony(person: Person, luck: Luck, arrived: Int) -> List<Phrase> {
  claim tells_of(result, person, luck, arrived)

  gap = luck.day - arrived
  timing = match gap.sign() {
    0 => "the very day this letter came"
    1 => "just {gap.with_noun("day")} after this letter came"
    else => "{(-gap).with_noun("day")} before this letter came, as if it knew"
  }

  [
    :detail(:name, person.name()),
    :aside(", {person.trade},"),
    :fixed(" writes: I "),
    :detail(:luck, luck.event),
    :aside(", {timing}"),
  ]
}

const events: List<Text> = [
  "found a gold coin in the lining of my coat",
  "was repaid a debt from my schooldays",
  "won nine shillings on a lame horse",
  "dug up a silver spoon among the leeks",
  "had a legacy from an aunt I never met",
  "sold a broken clock for forty pounds",
  "found my purse in the flour bin",
  "was kissed behind the bandstand",
  "had violets from a secret admirer",
  "caught the bouquet at a stranger's wedding",
  "met my first sweetheart on the ferry",
  "got a valentine that had been eleven years on its way",
  "found a love poem in my library book",
  "woke without the ache in my knee",
  "shook off a cough that had lasted all winter",
  "was cured of hiccups by a passing goose",
  "saw my mother's fever break",
  "fell off a ladder and got up in perfect health",
  "had my brother home from sea",
  "saw my cat come home, fatter than she left",
  "had a ladder returned by a man who borrowed it in his youth",
  "heard from a cousin long absent",
  "found my best pigeon home on the sill",
  "grew a marrow too wide for the gate",
  "had double yolks from all my hens",
  "saw the hail go round my garden",
  "got the barley in an hour before the storm",
  "had a swarm of bees settle in my orchard",
  "missed the coach that went into the pond",
  "guessed the weight of the vicar's pig",
]
