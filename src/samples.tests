// Sentences and people for the other tests.
import random
import ./sentence { Sentence, SentenceId }
import ./town { Person, Temper, Town }

pub fn line(serial: Int, text: Str) -> Sentence {
  Sentence { id: SentenceId { generation: 0, serial }, kind: :promise, phrases: [:fixed(text)] }
}

pub fn sample_town() -> Town {
  var rng = random.new(1)
  Town.invent(edit rng)
}

// She hopes for money, and has eight friends.
pub fn ada(temper: Temper, patience: Int = 100) -> Person {
  Person {
    first_name: "Ada",
    surname: "Quill",
    trade: "baker",
    hope: :money,
    temper,
    patience,
    friends: sample_town().people[0].friends,
  }
}
