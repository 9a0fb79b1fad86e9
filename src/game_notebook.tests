// A specimen's credit is checked in game_asking.tests, by the model of `history`.

test "the notebook fills from mail that's opened, and can be completed" {
  var game = Game.new(1)
  _ = game.play("sample|send")
  game.wait_for_mail()
  expect game.play("notebook").starts_with("You've collected 0 of 13")
  expect game.play("read").contains("New in your `notebook`")
  expect not game.play("read").contains("notebook")

  // An old chain loses its names, places and fates, which some kinds of change need.
  while not game.play("wait|read").contains("Your collection is complete!") {
    expect game.world.day < 500
    _ = game.play("sample|send")
  }

  expect not game.play("notebook").contains("Not found yet")
  expect game.play("notebook").contains("QUOTA DECAY: ")
}
