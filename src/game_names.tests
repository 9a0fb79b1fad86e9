test "`envelope N` is the same as N" {
  var game = game_at(:with_mail)
  game.wait_for_mail()
  verb = each("read", "revise")
  for number in 1..=2 {
    var plain = copy game
    expect game.play("{verb} Envelope {number}") == plain.play("{verb} {number}")
    game.expect_same_as(plain)
  }
}

test "`envelope` needs the number of one, and `read` doesn't take a letter" {
  var game = game_at(:with_mail)
  line = each("read envelope", "read envelope 2", "revise envelope", "read letter 1")
  expect game.play("read|{line}") == "Which envelope? Give a number from 1 to 1."
  expect Game.new(1).play(line) == "There's no envelope yet."
}
