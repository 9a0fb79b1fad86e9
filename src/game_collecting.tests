test "a variant is lent, shown as mail is, and can be read again" {
  var game = Game.new(7)
  shown = """
    Day 2, from Quentin Tibbs: your letter 1, after 1 copyist.

       1. This letter was begun by Captain Alvarez in Venezuela.
       2. These words have been round the world 9 times, and never once got wet.
       3. A purse of gold will be yours within 4 days, whether you deserve it or
          not.
       4. I myself was cured of hiccups by a passing goose, and you may draw your
          own conclusions.
       5. General Walsh, who thought it all a joke, broke the chain and lost
          everything.
    ~  6. Pass this letter to 9 friends who look as if they need luck.

    (~ reworded, + new, 0 sentences lost.) Try `who 1`, `history` or `revise`.
    """
  expect game.printed("sample|send|wait 2|collect Quentin")
    == [
      "Quentin Tibbs lends you variant 1.",
      shown,
      "New in your `notebook`: sharpening. That makes 1 of 13.",
    ].join("\n")
  expect game.printed("who 6") == """
    Day 1   You wrote it.
            + Pass this letter to 7 friends who look as if they need luck.
    Day 2   Quentin Tibbs improved it in the telling.
            - Pass this letter to 7 friends who look as if they need luck.
            + Pass this letter to 9 friends who look as if they need luck.
    """
  expect game.play("cut 1") == "Type `revise` to work on this copy, or `draft` to go back to yours."
  expect game.play("mailbox") == "Your mailbox is empty."
  expect game.play("read") == "There's no envelope yet."

  expect game.play("wait 1|collect hester gedge").starts_with(
    "Hester Gedge lends you variant 2. Day 3, from Hester Gedge: your letter 1, after 2 copyists."
  )
  expect game.play("history")
    .starts_with("It passed through these hands: You > Quentin Tibbs > Hester Gedge. Day 2")
  expect game.play("{each("read", "revise")} variant {each("3", "0", "")}")
    == "Which variant? Give a number from 1 to 2."
  expect game.printed("read variant 1") == shown
}

test "`collect` gives the first refusal that applies, and a refusal doesn't use up the day" {
  var game = Game.new(7)
  expect game.play("collect") == "Give a name. `town` lists them."
  expect game.play("collect Bob") == "Nobody in town is called \"Bob\"."
  expect game.play("collect Ada") == "Ada Tibbs hasn't copied a letter."
  expect game.play("{each("read", "revise")} variant 1") == "There's no variant yet."

  expect game.play("sample|send|wait 2|collect Ada|collect Quentin").contains("lends you variant 1")
  expect game.play("collect Ada") == "Ada Tibbs hasn't copied a letter."
  expect game.play("collect Quentin") == "You have that copy already, as variant 1."
  expect game.play("collect Hester") == "You've collected one today. Try `wait 1`."
  expect game.play("wait|collect Clem") == "You have that copy already, as envelope 1."
  expect game.play("collect Hester").starts_with("Hester Gedge lends you variant 2.")
}

test "a variant is its lender's last copy, and the same mail comes without it" (seed: Int) {
  var game = Game.new(seed)
  _ = game.play("sample|send")
  var control = copy game
  while game.world.day < 40 {
    line = if game.world.day == 25 { "revise letter 1|send|wait 1" } else { "wait 1" }
    expect game.play(line) == control.play(line)

    // Asks the writer of some earlier copy, who may since have made another.
    copies = copy game.world.archive.copies
    hand = copies[game.world.day * 7 % copies.size].copyist
    last = copies.find_last_where(letter => letter.copyist == hand) else panic("they wrote one")
    is_new =
      hand is not :player and not game.variants.has(last) and not game.world.mailbox.has(last)
    expected = if is_new { game.variants + [last] } else { copy game.variants }
    _ = game.play("collect {game.name_of(hand)}")
    expect game.variants == expected
    if is_new { expect game.copy_in_view == last }
  }

  game.expect_same_world_as(control)
}
