import ./changes
import ./forms
import ./samples { ada, line }
import ./sentence { wording }
import ./trimming { Outline, letter_of }

fn copied(
  letter: [Sentence],
  seed: Int,
  patience: Int = 100,
  temper: Temper = :thrifty,
  diary: List<Luck> = [],
) -> Transcript {
  var rng = random.new(seed)
  copyist = Copyist { reader: Reader { person: ada(temper, patience) }, diary, arrived: 10 }
  copy_out(copyist, letter, 1, edit rng)
}

// The serials of the sentences that came from the parent.
fn Transcript.survivors(self) -> List<Int> {
  @sentences.filter(sentence => sentence.id.generation == 0).map(sentence => sentence.id.serial)
}

test "the dull part goes first, and the instruction never does" (seed: Int) {
  letter = [line(1, "gold will come"), line(2, "it is raining"), line(3, "send 5 copies")]
  expect copied(letter, seed, patience: 9).survivors() == [1, 2, 3]
  expect copied(letter, seed, patience: 8).survivors() == [1, 3]
  expect copied(letter, seed, patience: 0).survivors() == [3]
}

test "nobody skips a sentence as dull, and keeps a duller one that asks for nothing" (
  outline: Outline,
  seed: Int,
  temper: Temper,
) {
  letter = letter_of(outline)
  reader = Reader { person: ada(temper) }
  for patience in 0..60 by 6 {
    transcript = copied(letter, seed, patience, temper)
    for skipped in letter.filter(sentence => transcript.motives.get(sentence.id) == :skipped) {
      for kept in letter.filter(sentence => transcript.survivors().has(sentence.id.serial)) {
        expect asks_for_copies(kept.text())
          or reading.interest(reader, kept.text()) >= reading.interest(reader, skipped.text())
      }
    }
  }
}

test "shortening drops the asides" {
  long = Sentence { ..line(1, ""), phrases: [:fixed("it rains"), :aside(", as so often")] }
  transcript = copied([long], 2, patience: 2)
  expect wording(transcript.sentences) == ["It rains."]
  expect transcript.motives.get(long.id) == :lost_patience
}

test "patience is blamed for a letter that's one word over it, and not for one that just fits" {
  (patience, motive) = each((4, Motive.lost_patience), (5, Motive.thought_wordy))
  long = Sentence { ..line(1, ""), phrases: [:fixed("it rains"), :aside(", as so often")] }
  given = List.filled_by(200, seed => copied([long], seed, patience).motives.get(long.id))
  expect Set.of(given.filter_map(why => why).filter(why => why is not :skipped)).keys() == [motive]
}

test "an afterthought is kept if it's all that asks for copies" (seed: Int) {
  hasty = Sentence { ..line(1, ""), phrases: forms.own_words("Be quick, and send 5 copies") }
  transcript = copied([hasty], seed, patience: 0, temper: :kindly)
  expect transcript.sentences[0].text() == "Be quick, and send 5 copies."
}

test "an instruction can still lose an afterthought that it doesn't need" {
  hasty = Sentence { ..line(1, ""), phrases: forms.own_words("Send 5 copies, and be quick") }
  expect wording(copied([hasty], 2, patience: 0).sentences) == ["Send 5 copies."]
}

test "shortening may cut an instruction's count" {
  asking = Sentence { ..line(1, ""), phrases: forms.own_words("Pass this on, and make 5 copies") }
  transcript = copied([asking], 2, patience: 0)
  expect wording(transcript.sentences) == ["Pass this on."]
  expect transcript.motives.get(asking.id) == :lost_patience
}

test "a skeptic strikes out an origin or a charm, unless it asks for copies" {
  kind = each(sentence.Kind.origin, :charm)
  letter = [Sentence { ..line(1, "bow twice"), kind }, Sentence { ..line(2, "pass it on"), kind }]
  survivors = List.filled_by(50, seed => copied(letter, seed, temper: :skeptical).survivors())
  expect Set.of(survivors).keys().sorted() == [[1, 2], [2]]
}

test "only a copyist with recent luck testifies" (seed: Int, temper: Temper) {
  letter = [line(1, "gold will come")]
  for (day, expected) in [(10, 1), (2, 0)] {
    transcript = copied(letter, seed, temper: temper, diary: [Luck { day, event: "found an egg" }])
    told = wording(transcript.sentences.filter(sentence => sentence.kind is :testimonial))
    expect told.size == expected
    expect told.all(text => text.starts_with("Ada Quill, baker, writes: I found an egg"))
  }
}

test "someone else's testimonial is copied, shortened or skipped, and never retold" (
  seed: Int,
  temper: Temper,
) {
  // Each of these phrases would tempt some copyist, in another kind of sentence.
  sworn = Sentence {
    ..line(1, ""),
    kind: :testimonial,
    phrases: [
      :detail(:name, "Mr Bix"),
      :fixed(" of "),
      :detail(:place, "Peru"),
      :fixed(" writes: I "),
      :detail(:luck, "found gold in the barn "),
      :amount(:times, 9),
      :aside(", as if by luck"),
    ],
  }

  for patience in [100, 12, 0] {
    for written in copied([sworn], seed, patience, temper).sentences {
      if written.text().starts_with("P.S. ") { continue }
      expect written.kind is :testimonial
      expect written == sworn
        or written.text() == "Mr Bix of Peru writes: I found gold in the barn 9 times."
    }
  }
}

test "each change shows on the page, and has a motive" (seed: Int, temper: Temper) {
  legend: List<sentence.Phrase> = [
    :detail(:name, "Mr Bix"),
    :fixed(" "),
    :detail(:doom, "died twice"),
  ]
  letter = [
    Sentence { ..line(1, ""), kind: :origin, phrases: legend },
    Sentence { ..line(2, ""), phrases: [:detail(:boon, "A prize marrow"), :aside(", with luck")] },
    Sentence { ..line(3, ""), phrases: [:fixed("send "), :amount(:copies, 2)] },
  ]
  transcript = copied(letter, seed, temper: temper)
  made = changes.between(letter, transcript.sentences)
  expect Set.of(made.filter_map(change => change.subject())) == Set.of(transcript.motives.keys())
  for change in made {
    if change is :reworded(before, after) { expect before.text() != after.text() }
  }
}
