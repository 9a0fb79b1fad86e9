test "`family` has a row for each envelope and variant, and for where their lines part" {
  var game = Game.new(7)
  expect game.play("family") == "There's no letter yet."
  expect game.play("sample|send|family") == "Letter 1, day 1: 0 descendants."

  (lines, tree) = each(
    (
      "wait 2|collect Quentin|wait 1|collect Hester",
      """
        Letter 1, day 1: 2 descendants.
          Day 2, Quentin Tibbs (variant 1): 1 descendant.
            Day 3, Hester Gedge (variant 2): 0 descendants.
        """,
    ),
    (
      "wait|wait",
      """
        Letter 1, day 1: 61 descendants.
          Day 2, Quentin Tibbs: 42 descendants.
            Day 10, Clem Quill (envelope 1): 1 descendant.
            Day 25, Jonas Noakes (envelope 2): 0 descendants.
        """,
    ),
    (
      "wait 6|collect Sadie|wait 1|collect Orrin",
      """
        Letter 1, day 1: 18 descendants.
          Day 6, Sadie Kettle (variant 1): 0 descendants.
          Day 7, Orrin Larkin (variant 2): 0 descendants.
        """,
    ),
    (
      "wait|collect Oswald|wait 1|collect Zelda|wait 1|collect Hester|wait 1|collect Ezra|wait",
      """
        Letter 1, day 1: 61 descendants.
          Day 2, Quentin Tibbs: 42 descendants.
            Day 3, Hester Gedge (variant 3): 18 descendants.
              Day 7, Ezra Cobbold (variant 4): 7 descendants.
            Day 5, Enoch Larkin: 6 descendants.
              Day 6, Oswald Noakes (variant 1): 1 descendant.
              Day 10, Clem Quill (envelope 1): 1 descendant.
            Day 25, Jonas Noakes (envelope 2): 0 descendants.
          Day 8, Zelda Eddowes (variant 2): 5 descendants.
        """,
    ),
  )
  expect game.printed("{lines}|family") == tree
}

test "a revision heads its own tree" {
  var game = game_with_three_letters()
  expect game.printed("send Ada|family") == """
    Letter 1, day 1: 2 descendants.
      Day 3, Hester Gedge (variant 1): 0 descendants.

    Letter 2, day 3, from variant 1: 0 descendants.

    Letter 3, day 3: 0 descendants.

    Letter 4, day 3, from letter 3: 0 descendants.
    """
}

// A plain model of `family`, which tries every pair of copies for their last common ancestor.
fn Game.plain_family(self) -> Text {
  // Each copy's line of descent, from the player's last letter down.
  lines = List.filled_by(@world.archive.copies.size, id => {
    line = @line_of(id)
    top = line.find_where(ancestor => @world.sent.has(ancestor)) else panic("it has an original")
    line[..top + 1].reversed()
  })

  held = @world.mailbox + @variants
  var shown = Set.of(@world.sent)
  for first in held {
    for second in held {
      if lines[first].last_where(id => lines[second].has(id)) is some(id) { shown.add(id) }
    }
  }

  var rows = List<Text>()
  for path in shown.map(id => lines[id].filter(ancestor => shown.has(ancestor))).sorted() {
    id = path[path.size - 1]
    letter = @world.archive.copies[id]
    count = lines.count(line => line.has(id)) - 1
    ending = if count == 1 { "1 descendant." } else { "{count.with_commas()} descendants." }
    if @world.sent.find(id) is some(at) {
      from = if letter.parent is some(parent) {
        ", from {@plain_title(parent) else "?"}"
      } else {
        ""
      }

      if at > 0 { rows.push("") }
      rows.push("Letter {at + 1}, day {letter.day}{from}: {ending}")
    } else {
      title = if @plain_title(id) is some(known) { " ({known})" } else { "" }
      indent = " ".repeat(2 * (path.size - 1))
      rows.push("{indent}Day {letter.day}, {@name_of(letter.copyist)}{title}: {ending}")
    }
  }

  rows.join("\n")
}

test "`family` agrees with a plain model, and changes nothing" (seed: Int) {
  var game = fieldwork_game(seed, [])
  _ = game.play("read variant 1")
  before = game
  expect game.printed("family") == before.plain_family()
  game.expect_same_as(before)
}

test "a row is never wrapped, however deep it stands" {
  var game = Game.new(8)  // The chain doesn't burn out in this town.
  _ = game.play("sample|send")
  while game.respond("family").all(line => line.size <= 78) {
    expect game.world.day < 300
    latest = game.world.archive.copies[game.world.archive.copies.size - 1].copyist
    _ = game.play("collect {game.name_of(latest)}|wait 1")
  }

  expect game.printed("family") == game.plain_family()
}
