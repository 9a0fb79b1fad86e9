// Sending, waiting and the mail.

test "a letter comes back, is revised, and comes back again" {
  var game = Game.new(1)
  expect game.play("mailbox") == "Your mailbox is empty."
  expect game.play("read") == "There's no envelope yet."
  _ = game.play("sample|send")
  game.wait_for_mail()
  expect game.play("read").contains("your letter 1, after")
  expect game.play("cut 1") == "Type `revise` to work on this copy, or `draft` to go back to yours."

  opened = game.play("read 1")
  _ = game.play("wait 14|revise 1|add promise I swear by heaven: love, gold and health today|send")
  expect game.world.archive.copies[game.world.sent[1]].parent == game.world.mailbox[0]
  expect game.play("read 1") == opened
  while not game.play("mailbox").contains("your letter 2") {
    expect game.world.day < 100
    game.wait_for_mail()
  }
}

test "a letter goes to everyone named, or to nobody" {
  var game = Game.new(1)
  expect game.play("send") == "Your page is blank. Try `sample`."
  expect game.play("sample|send ada, Zorro") == "Nobody in town is called \"Zorro\"."
  expect game.world.is_quiet()
  expect game.play("send ada, Hugo, ADA")
    == "After dark, you post letter 1 to Ada and Hugo. Now `wait`."
}

test "the player is told when the town is tired" {
  var game = Game.new(1)
  expect not game.play("sample|send").contains("weary")
  while game.world.day < 20 { _ = game.play("wait 1") }
  expect game.play(each("send", "revise", "revise letter 1"))
    .contains("people are weary of copying")
}

test "a wait stops at its last day, or at news" {
  var game = Game.new(1)
  expect game.play("wait 0") == "Give a whole number, from 1 up."
  expect game.play("wait 2") == "Day 3 Nothing for you today."
  report = game.play("add charm hello|send Ada|wait 1000")
  expect report.contains("dropped it: they saw no instruction to pass it on.")
  expect report.ends_with("The last copy is gone, and the chain is broken.")
  expect game.play("wait 9223372036854775807").contains("Luck!")
}

// What a reader makes of a letter.

// What comes of sending Ada a promise, and whatever these lines add to it.
fn news_of_ada(lines: Str) -> Text {
  var game = Game.new(7)
  game.play("{gold_promise}|{lines}|send Ada|wait 4")
}

test "a reader finds the count in everyday phrases" {
  (lines, sent) = each(
    ("add instruction Send this to 5 of your friends", "5 copies"),
    ("add instruction Make 7 handwritten copies", "7 copies"),
    ("add instruction Send this to six of your very best neighbours", "6 copies"),
    ("add instruction Send this to 6 of your very best old friends", "3 copies"),
    ("add instruction Send this within 6 days to your friends", "3 copies"),
    ("add instruction Send 5 copies|add warning One man forgot to send copies", "5 copies"),
    ("add instruction Send 5 copies|add instruction Pass this to one good friend", "1 copy"),
  )
  expect news_of_ada(lines)
    == [
      "Day 5 Ada Tibbs sent {sent}: it spoke of the very thing they hope for.",
      "Day 5 Nothing for you today.",
    ].join(" ")
}

test "a T by itself doesn't cancel an instruction" {
  expect news_of_ada("add instruction {each("Win a T-shirt:", "Mrs T. says")} send 5 copies")
    .starts_with("Day 5 Ada Tibbs sent 5 copies")
}

test "a word cancels only its own clause, whose number isn't the count" {
  (instruction, sent) = each(
    ("Don't delay, send 5 copies", 5),
    ("Send no money. Make 5 copies", 5),
    ("Do not send 9 copies. Send this to 6 dear, good friends", 6),
    ("Pass this on; never send it to 7 people", 3),
  )
  expect news_of_ada("add instruction {instruction}")
    == [
      "Day 5 Ada Tibbs sent {sent} copies: it spoke of the very thing they hope for.",
      "Day 5 Nothing for you today.",
    ].join(" ")
}

test "a later clause can be canceled too" {
  expect news_of_ada("add instruction Be wise, do not send 5 copies")
    == [
      "Day 5 Ada Tibbs dropped it: they saw no instruction to pass it on.",
      "Day 5 The last copy is gone, and the chain is broken.",
    ].join(" ")
}

test "a reader balks at a large count, however it's put" {
  expect news_of_ada("add instruction Send this to 500 {each("friends", "of your friends")}")
    == [
      "Day 5 Ada Tibbs dropped it: they balked at so many copies.",
      "Day 5 The last copy is gone, and the chain is broken.",
    ].join(" ")
}

test "a deadline sways a reader, even after a longer span of days" {
  var game = Game.new(7)
  _ = game.play("add promise Gold will stay 30 days, and come in 3 days|add charm Send 5 copies")
  expect game.play("send Ada|wait 4").starts_with("Day 5 Ada Tibbs sent 5 copies")
}

// What a copyist does to it.

test "a letter that's one charm doesn't come back as a blank page" {
  var game = Game.new(156)
  charm = "Send 5 copies today; I swear by heaven; for gold; love and health, as Ada; Hugo; Nell; Maud and Percy did"
  _ = game.play("add charm {charm}|send")
  game.wait_for_mail()
  expect game.play("read").contains("1. Send 9 copies today")  // Gossips have raised the count.
}

test "someone who shortens a letter that's within their patience thought it wordy" {
  var game = Game.new(19)
  _ = game.play("add promise Gold and health will be yours today by heaven, and I swear it")
  expect game.play("add instruction Send 5 copies").starts_with("Your letter, in 16 words:")
  expect game.play("visit Ada").contains("patience for about 70 words")
  expect game.play("send Ada|wait 9|collect Ada").ends_with("leveling. That makes 1 of 13.")

  told = [
    "Ada Dimmock thought it wordy, and shortened it.",
    "- Gold and health will be yours today by heaven, and I swear it.",
    "+ Gold and health will be yours today by heaven.",
  ].join(" ")
  for line in ["who 1", "history"] { expect game.play(line).ends_with("Day 3 {told}") }
  expect game.play("notebook").starts_with(
    "You've collected 1 of 13 ways that a letter changes. LEVELING: {told} (Not found yet. Try"
  )
  expect game.play("notebook").count("Not found yet") == 12
}

test "a copyist skips a dull sentence that she had only shortened, and keeps what moved her" {
  var game = Game.new(228)
  expect game.play("sample|send Ada|wait 9").contains("it spoke of the very thing they hope for")
  expect game.printed("collect Ada") == """
    Ada Jessop lends you variant 1.
    Day 6, from Ada Jessop: your letter 1, after 1 copyist.

    ~  1. These words have been round the world 9 times.
       2. A purse of gold will be yours within 4 days, whether you deserve it or
          not.
    ~  3. I myself fell off a ladder and got up in perfect health.
    ~  4. Pass this letter to 7 friends.

    (~ reworded, + new, 2 sentences lost.) Try `who 1`, `history` or `revise`.
    New in your `notebook`: leveling and omission. That makes 2 of 13.
    """

  told = game.play("history")
  expect told.count("Day 6 Ada Jessop ran out of patience, and shortened it.") == 3
  expect told.ends_with(
    [
      "Day 6 Ada Jessop found it dull, and skipped it.",
      "- This letter was begun by Captain Alvarez in Venezuela.",
      "Day 6 Ada Jessop found it dull, and skipped it.",
      "- General Walsh, who thought it all a joke, broke the chain and lost everything.",
    ].join(" ")
  )
}
