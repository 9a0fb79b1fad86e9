test "the player's own changes are credited to the player, sent or not" {
  var game = Game.new(1)
  expect game.play("history") == "This letter has no history until you send it."
  _ = game.play("add charm a|add charm b|add charm c|send|edit 1 x|move 1 2|send|edit 2 y|cut 3")
  expect game.play("who 2")
    == "Day 1 You wrote it. + A. Day 1 You reworded it. - A. + X. Unsent You reworded it. - X. + Y."
  expect game.play("history")
    == [
      "It passed through these hands: You > You.",
      "Day 1 You reworded it. - A. + X.",
      "Day 1 You put the sentences in a new order.",
      "Unsent You reworded it. - X. + Y.",
      "Unsent You cut it. - C.",
    ].join(" ")
}

test "an unsent new order is credited too, and a refused `move` or `cut` isn't" {
  var game = Game.new(7)
  expect game.printed("add charm Bow twice|add charm Hum|add charm Hop|send Ada|move 3 to 1") == """
    Your letter, in 4 words:
       1. Hop.
       2. Bow twice.
       3. Hum.
    """
  expect game.play("move 1") == "Give two numbers, as in `move 3 1`."
  expect game.play("cut 4") == "Which sentence? Give a number from 1 to 3."
  expect game.printed("cut 2|edit 1 Skip|history") == """
    It passed through these hands: You.
    Unsent  You reworded it.
            - Hop.
            + Skip.
    Unsent  You cut it.
            - Bow twice.
    Unsent  You put the sentences in a new order.
    """
  expect game.printed("who 1") == """
    Day 1   You wrote it.
            + Hop.
    Unsent  You reworded it.
            - Hop.
            + Skip.
    """
}

test "the last person named for a sentence is the one whose copy first had those words" {
  var game = Game.new(each(1..=3))
  _ = game.play("sample|send")
  game.wait_for_mail()
  _ = game.play("read 1")

  shelf = game.world.archive
  for at, text in wording(shelf.sentences_of(game.world.mailbox[0])) {
    var id = game.world.mailbox[0]
    while shelf.copies[id].parent is some(parent)
        and wording(shelf.sentences_of(parent)).has(text) {
      id = parent
    }

    latest = game.play("who {at + 1}").split_text("Day ").last() else panic("it has an author")
    expect latest.starts_with("{shelf.copies[id].day} {game.name_of(shelf.copies[id].copyist)} ")
    expect latest.ends_with("+ {text}")
  }
}

// A plain model of `who` and `history`, which compares each copy with its parent for itself.
data Told { subject: sentence.SentenceId?, text: Text }

fn Game.told_of(self, id: CopyId) -> List<Told> {
  letter = @world.archive.copies[id]
  parent = if letter.parent is some(at) { @world.archive.copies[at].sentences } else { [] }
  by = "Day {letter.day} {@name_of(letter.copyist)}"
  var told = if letter.parent is some(at) { @told_of(at) } else { List<Told>() }
  for now in letter.sentences {
    deed = letter.motives.get(now.id)?.deed
    if parent.first_where(was => was.id == now.id) is some(was) {
      if was.text() == now.text() { continue }
      text = "{by} {deed else "reworded it"}. - {was.text()} + {now.text()}"
      told.push(Told { subject: now.id, text })
    } else {
      told.push(Told { subject: now.id, text: "{by} {deed else "wrote it"}. + {now.text()}" })
    }
  }

  var places = List<Int>()
  for was in parent {
    if letter.sentences.find_where(now => now.id == was.id) is some(place) {
      places.push(place)
    } else {
      deed = letter.motives.get(was.id)?.deed else "cut it"
      told.push(Told { subject: was.id, text: "{by} {deed}. - {was.text()}" })
    }
  }

  if not places.is_sorted() {
    told.push(Told { subject: none, text: "{by} put the sentences in a new order." })
  }

  told
}

// Opens each envelope, and checks all that the player can ask about it.
fn Game.expect_true_credits(edit self) {
  for number, id in copy @world.mailbox {
    _ = @play("read {number + 1}")
    told = @told_of(id)
    for at, asked in copy @world.archive.copies[id].sentences {
      expect @play("who {at + 1}")
        == told.filter(entry => entry.subject == asked.id).map(entry => entry.text).join(" ")
    }

    line = @line_of(id).reversed()
    hands = line.map(at => @name_of(@world.archive.copies[at].copyist))
    changes = told[@world.archive.copies[line[0]].sentences.size..].map(entry => entry.text)
    expect @play("history")
      == (["It passed through these hands: {hands.join(" > ")}."] + changes).join(" ")
  }
}

test "nobody is named for putting a fate in place of the same fate" {
  var game = Game.new(2)
  _ = game.play("sample|edit 5||died twice.|send")
  game.wait_for_mail()
  game.expect_true_credits()
}

// Sends the sample, and on day 45 revises the first return and sends that.
fn revised_game(seed: Int, revisions: [Revision]) -> Game {
  var game = Game.new(seed)
  _ = game.play("sample|send")
  while game.world.day < 45 { _ = game.play("wait 1") }
  _ = game.play("revise 1")
  for revision in revisions { _ = game.play(revision.lines) }
  _ = game.play("send")
  while game.world.day < 75 { _ = game.play("wait 1") }
  game
}

test "`who` and `history` name the right hands, through a revision of every kind" {
  var game = revised_game(each(1..=3), Revision.all)

  // The first chain may have tired the town, so this sends the revision again until it comes back.
  while game.world.mailbox.all(id => game.world.archive.source(id).0 == 0) {
    expect game.world.day < 300
    _ = game.play("send|wait 7|wait 7")
  }

  game.expect_true_credits()
  told = game.world.mailbox.flat_map(id => game.told_of(id))
  for deed in ["You put the sentences in a new order", "You cut it", "You reworded it"] {
    expect told.any(entry => entry.text.contains(deed))
  }
}

test "`who` and `history` name the right hands, in any town" (seed: Int, revisions: Revisions) {
  var game = revised_game(seed, revisions)
  game.expect_true_credits()
}

test "the notebook has one specimen of leveling, with the reason that its copyist had" (seed: Int) {
  var game = fieldwork_game(seed, [])
  told = game.variants.flat_map(id => game.told_of(id))
  shown = game.play("notebook")
  expect shown.contains(" of 13 ways") and shown.count("shortened it") <= 1
  if told.first_where(entry => entry.text.contains("shortened it")) is some(first) {
    (_, without_day) = first_word(first_word(first.text).1)
    expect shown.contains("LEVELING: {without_day}")
  }
}
