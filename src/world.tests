// These run whole towns, and check the rules against the letters' plain text.
import ./archive { Motive }
import ./changes { Change }
import ./samples { catching_letter, line }
import ./sentence { Phrase }
import ./town { Temper }

// The player sends a letter, and on day 40 sends the latest return again, back to front.
fn town_after_70_days(seed: Int) -> World {
  var world = World.new(seed)
  world.send(none, catching_letter(), world.pick_recipients(8))
  while world.day < 70 {
    world.next_day()
    if world.day == 40 and world.mailbox.last() is some(id) {
      world.send(id, world.archive.sentences_of(id).reversed(), world.pick_recipients(8))
    }
  }

  world
}

// One of the towns where the letter is known to catch on.
fn played(seed: Int) -> World {
  world = town_after_70_days(seed)
  expect world.archive.copies.size > 30 and world.mailbox.size > 1
  world
}

test "replaying the credits from a blank page gives each copy's sentences" {
  archive = played(each(1..=3)).archive
  for id, letter in archive.copies {
    var page = List<Text>()
    for credit in archive.credits(id) {
      if credit.change is :reworded(before, _) | :dropped(before) {
        _ = page.remove(page.find(before.text()) else panic("it wasn't there to change"))
      }

      if credit.change is :reworded(_, after) | :added(after) { page.push(after.text()) }
      expect (archive.motive(credit) is none) == (credit.copyist is :player)
    }

    expect page.sorted() == wording(letter.sentences).sorted()
    expect Set.of(letter.sentences.map(sentence => sentence.id)).size == letter.sentences.size
  }
}

// What a change with this motive has to look like, and who can make it.
fn is_explained_by(change: Change, motive: Motive, temper: Temper) -> Bool {
  match (change, motive) {
    (:added(sentence), :testified) => sentence.kind is :testimonial
    (:added(sentence), :believed) => sentence.text().starts_with("P.S. ")
    (:dropped(sentence), :skipped) => not asks_for_copies(sentence.text())
    (:dropped(sentence), :doubted) => temper is :skeptical and sentence.kind is :origin | :charm
    (:reworded(before, after), :lost_patience | :thought_wordy) => after.phrases == before.gist()
    (:reworded(before, after), _) => before.phrases.size == after.phrases.size and {
      altered = after.phrases.filter(phrase => not before.phrases.has(phrase))
      altered.size == 1 and can_write(altered[0], motive, temper)
    }
    else => false
  }
}

table can_write(phrase: Phrase, motive: Motive, temper: Temper) -> Bool {
  :amount(_, _)                          | :misread         | _          => false
  _                                      | :misread         | _          => true
  :detail(:boon, _)                      | :wished          | _          => true
  :detail(:name, _)                      | :hallowed        | :devout    => true
  :detail(:place, _)                     | :localized       | :homebound => true
  :detail(:doom, _)                      | :softened        | :kindly    => true
  :detail(:doom, _) or :amount(:days, _) | :feared          | :anxious   => true
  :amount(_, _)                          | :exaggerated     | :gossipy   => true
  :amount(:copies, _) or :amount(:friends, _) | :economized | :thrifty   => true
  _                                      | _                | _          => false
}

test "in any town, each change shows on the page, and fits its motive and its copyist" (seed: Int) {
  world = town_after_70_days(seed)
  for id, letter in world.archive.copies {
    :townsperson(copyist) = letter.copyist else continue
    made = world.archive.changes_in(id)
    expect made.size == letter.motives.size
    for change in made {
      subject = change.subject() else panic("only the player puts sentences in a new order")
      motive = letter.motives.get(subject) else panic("every change has a motive")
      expect is_explained_by(change, motive, world.town.people[copyist].temper)
      if change is :reworded(before, after) { expect before.text() != after.text() }
    }
  }
}

test "in any town, patience is blamed only for a copy that was too long for it" (
  seed: Int,
  padding: u8,
) {
  // Everyone has patience for 50 to 150 words, and this letter has 31 to 158.
  var world = World.new(seed)
  padded = [line(9, "tra" + " la".repeat(Int(padding) / 2))] + catching_letter()
  world.send(none, padded, world.town.everyone())
  while world.day < 30 { world.next_day() }

  for seen in world.readings {
    if seen.verdict == :drops(:too_long) { expect world.is_too_long(seen.copy_id, seen.reader) }
  }

  for letter in world.archive.copies {
    (:townsperson(copyist), some(parent)) = (letter.copyist, letter.parent) else continue
    for _, motive in letter.motives {
      if motive.deed.contains("shortened") {
        expect motive.deed
          == if world.is_too_long(parent, copyist) {
            "ran out of patience, and shortened it"
          } else {
            "thought it wordy, and shortened it"
          }
      }
    }
  }
}

fn World.is_too_long(self, id: CopyId, reader: PersonId) -> Bool {
  wording(@archive.sentences_of(id)).join(" ").words().count() > @town.people[reader].patience
}

test "each copy was made by one person, who had read its parent and chosen to pass it on" {
  world = played(each(1..=3))
  passes = world.readings.filter(reading => reading.verdict is :passes(_, _))
  copies = world.archive.copies.filter(letter => letter.copyist is not :player)
  expect passes.size == copies.size
  for at, letter in copies {
    expect letter.copyist == :townsperson(passes[at].reader)
    expect letter.parent == passes[at].copy_id and letter.day == passes[at].day
  }
}

test "every testimonial in town tells of luck that its author had already had" {
  world = played(each(1..=3))
  var checked = 0
  for letter in world.archive.copies {
    for text in wording(letter.sentences.filter(sentence => sentence.kind is :testimonial)) {
      author = world.town.find(text.cut(' ').0) else panic("nobody wrote {text}")
      expect world.lives[author].diary.any(
        stroke => stroke.day <= letter.day and text.contains("writes: I {stroke.event}")
      )
      checked += 1
    }
  }

  expect checked > 0
}

test "the mailbox holds only distant descendants of what was sent" {
  world = played(each(1..=3))
  for id in world.mailbox {
    var ancestor = id, hands = 0
    while world.archive.copies[ancestor].copyist is not :player {
      ancestor = world.archive.copies[ancestor].parent else panic("a copy has a parent")
      hands += 1
    }

    expect hands >= 4 and world.sent.has(ancestor)
  }
}

test "returns of one letter are 12 days apart or more, and don't hold up another's" {
  var same_letter = List<Int>(), other_letter = List<Int>()
  for seed in 1..=3 {
    var world = World.new(seed)
    for _ in 0..2 {
      world.send(none, catching_letter(), world.pick_recipients(4))
    }

    while world.day < 70 { world.next_day() }

    sources = world.archive.sources()
    for at, id in world.mailbox {
      for earlier in world.mailbox[..at] {
        gap = world.archive.copies[id].day - world.archive.copies[earlier].day
        if sources[id] == sources[earlier] { same_letter.push(gap) } else { other_letter.push(gap) }
      }
    }
  }

  expect same_letter.min() == 12
  expect other_letter.any(gap => gap < 12)
}

// What the whole town makes of a letter that was revised from this ancestor.
fn verdicts(ancestor: [Sentence], letter: [Sentence]) -> List<Verdict> {
  var world = World.new(1)
  world.send(none, ancestor, [])
  world.send(0, letter, [])
  for to in world.town.everyone() {
    world.in_the_post.push(Envelope { copy_id: 1, to, arrives: 2, decided_on: 2 })
  }

  world.next_day()
  world.readings.map(reading => reading.verdict)
}

test "the same words get the same verdicts, whatever they descend from or were built of" {
  dull = [line(0, "send 5 copies")]
  retyped = catching_letter().map(sentence => line(sentence.id.serial, sentence.text()))
  expect verdicts(dull, retyped) == verdicts(catching_letter(), catching_letter())
  expect verdicts(dull, retyped).any(verdict => verdict is :passes(_, _))
  expect verdicts(catching_letter(), dull).all(verdict => verdict == :drops(:unmoved))
}

test "each copyist posts the count that the letter gives, and no more" {
  (instruction, count) =
    each(("pass this to one good friend", 1), ("send this to 5 of your friends", 5))
  var world = World.new(each(1..=3))
  letter = [
    line(0, "gold, love and health will come today, I swear by heaven"),
    line(1, instruction),
  ]
  world.send(none, letter, world.town.everyone().first_items(8))
  while world.day < 40 { world.next_day() }

  expect world.archive.copies.size > 1
  deliveries = world.readings.map(reading => (reading.copy_id, reading.reader))
  expect Set.of(deliveries).size == deliveries.size

  posted = world.readings.map(reading => reading.copy_id) + world.circulating() + world.mailbox
  for id, written in world.archive.copies {
    if written.copyist is not :player { expect posted.count(other => other == id) == count }
  }
}

// Has someone decide on a copy on this day, with nothing else in the post until then.
fn World.verdict_on(edit self, day: Int, to: PersonId, copy_id: CopyId) -> Verdict {
  @in_the_post = [Envelope { copy_id, to, arrives: day, decided_on: day }]
  while @day < day { @next_day() }
  @readings[@readings.size - 1].verdict
}

// Nearly anyone would copy this. Each edition has words that they haven't tried before.
fn tempting(edition: Int) -> List<Sentence> {
  [
    line(0, "gold, love, health, home and harvest in our town today, I swear, part {edition}"),
    line(1, "send 2 copies"),
  ]
}

test "a copyist rests for 21 days, and no longer" {
  var world = World.new(1)
  world.send(none, tempting(1), [])
  world.send(none, tempting(2), [])
  ada = world.town.find("Ada") else panic("she's in every town")
  expect world.verdict_on(2, ada, 0) is :passes(_, _)
  expect world.verdict_on(3, ada, 1) == :drops(:weary)
  expect world.verdict_on(22, ada, 1) == :drops(:weary)
  expect world.verdict_on(23, ada, 1) is :passes(_, _)
  expect world.verdict_on(43, ada, 0) == :drops(:weary)
}

test "of two letters that are decided on in one day, only one is copied" {
  var world = World.new(1)
  ada = world.town.find("Ada") else panic("she's in every town")
  for copy_id in 0..2 {
    world.send(none, tempting(copy_id), [])
    world.in_the_post.push(Envelope { copy_id, to: ada, arrives: 2, decided_on: 2 })
  }

  world.next_day()
  expect world.readings.map(reading => reading.verdict)
    == [Verdict.passes(2, :hope), :drops(:weary)]
}

test "letters bring no luck" (seed: Int) {
  for (town_seed, busy) in [(1, played(1)), (seed, town_after_70_days(seed))] {
    var quiet = World.new(town_seed)
    while quiet.day < busy.day { quiet.next_day() }
    for id in busy.town.everyone() { expect busy.lives[id].diary == quiet.lives[id].diary }
    expect busy.player_diary == quiet.player_diary
  }
}
