// Sentences, people and archives for the other tests.
import random
import ./archive { Archive, CopyId, Hand, Letter }
import ./sentence { Kind, Phrase, Sentence, SentenceId }
import ./town { Person, Temper, Town }

pub fn line(serial: Int, text: Str) -> Sentence {
  Sentence { id: SentenceId { generation: 0, serial }, kind: :promise, phrases: [:fixed(text)] }
}

pub fn sample_town(seed: Int = 1) -> Town {
  var rng = random.new(seed)
  Town.invent(edit rng)
}

// She hopes for money, and has eight friends.
pub fn ada(temper: Temper, patience: Int = 100) -> Person {
  Person {
    first_name: "Ada",
    surname: "Quill",
    trade: "baker",
    hope: :money,
    temper,
    patience,
    friends: sample_town().people[0].friends,
  }
}

pub fn neighbor(at: Int) -> Hand { :townsperson(sample_town().everyone()[at]) }

// Each letter is given as its parent, its copyist and its sentences.
pub fn archive_of(letters: [(CopyId?, Hand, List<Sentence>)]) -> Archive {
  var archive = Archive.new()
  for (parent, copyist, sentences) in letters {
    _ = archive.file(Letter { parent, copyist, day: 1, sentences })
  }

  archive
}

// A letter that spreads well, and has something for every copyist to change.
pub fn catching_letter() -> List<Sentence> {
  parts: List<(Kind, List<Phrase>)> = [
    (
      :origin,
      [:detail(:name, "Saint Bix"), :fixed(" took this round the world "), :amount(:times, 9)],
    ),
    (:promise, [:detail(:boon, "gold and love"), :fixed(" will come in "), :amount(:days, 4)]),
    (:warning, [:fixed("a man in "), :detail(:place, "Peru"), :fixed(" "), :detail(:doom, "died")]),
    (:instruction, [:fixed("send "), :amount(:copies, 5), :aside(", and keep the chain whole")]),
  ]
  List.filled_by(parts.size, at => Sentence {
    ..line(at, ""),
    kind: parts[at].0,
    phrases: parts[at].1,
  })
}
