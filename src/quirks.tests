import ./samples { ada, line }

// All that someone of this temper makes of a phrase for this motive, in many tries.
fn retellings(temper: Temper, phrase: Phrase, motive: Motive) -> Set<Text> {
  var rng = random.new(1), seen = Set<Text>()
  sentence = Sentence { ..line(0, ""), phrases: [phrase] }
  person = ada(temper)
  for _ in 0..300 {
    if retell(person, sentence, edit rng) is some(:reworded(phrases, why)) and why == motive {
      seen.add(phrases[0].text())
    }
  }

  seen
}

test "each temper leaves its own mark" {
  expect retellings(:devout, :detail(:name, "Captain Bix"), :hallowed).keys() == ["Saint Bix"]
  expect retellings(:thrifty, :detail(:name, "Captain Bix"), :hallowed).is_empty()
  expect retellings(:gossipy, :amount(:times, 9), :exaggerated).keys() == ["27 times"]
  expect retellings(:thrifty, :amount(:copies, 9), :economized).keys() == ["6 copies"]
  expect retellings(:anxious, :amount(:days, 9), :feared).keys() == ["5 days"]
  expect retellings(:kindly, :detail(:doom, "died"), :softened) == Set.of(mild_fates)
  expect retellings(:homebound, :detail(:place, "Peru"), :localized) == Set.of(landmarks)
  expect retellings(:dreamy, :detail(:boon, "a hat"), :wished) == Set.of(desires(:money))
}

test "anyone can misread a word" {
  expect retellings(each(Temper.all), :fixed(" broke the chain and "), :misread).keys()
    == [" broke the chair and "]
}

test "numbers at the ends of their range are left alone" {
  expect retellings(:gossipy, :amount(each(Unit.all), Int.max_value()), :exaggerated).is_empty()
  expect retellings(:thrifty, :amount(:copies, 1), :economized).is_empty()
  expect retellings(:anxious, :amount(:days, 1), :feared).is_empty()
}

test "a name in any script can be misread" (name: Text, seed: Int) {
  var rng = random.new(seed)
  if swap_vowel(name, edit rng) is some(garbled) { expect garbled.size == name.size }
}
