// Types each of the lines between the bars, and returns the last reply without its line breaks.
fn Game.play(edit self, lines: Str) -> Text {
  var reply = List<Text>()
  for line in lines.split('|') { reply = @respond(line) }
  unicode.words(reply.join(" ")).join(" ")
}

test "a letter is assembled from forms and own words" {
  var game = Game.new(1)
  expect game.play("add o1|Aunt Jo") == "What place? [Venezuela]"
  expect game.play("|ADD warning  beware of geese|add i1|cancel|move 2 1")
    == "Your letter, in 12 words: 1. Beware of geese. 2. This letter was begun by Aunt Jo in Venezuela."
  expect game.play("cut 1|edit 1||Hull")
    == "Your letter, in 9 words: 1. This letter was begun by Aunt Jo in Hull."
}

test "a refusal says what to do" {
  var game = Game.new(1)
  expect game.play("cut 1") == "There's no sentence yet."
  expect game.play("sample|cut 7") == "Which sentence? Give a number from 1 to 6."
  expect game.play("new york") == "Type `new` by itself."
  expect game.play("dance") == "I don't know \"dance\". Type `help` for the commands."
  expect game.play("add i1|0") == "Give a whole number, from 1 up. How many copies? [5]"
  expect game.desk.draft.size == 6
}

test "control characters don't reach the terminal" {
  var game = Game.new(1)
  expect game.play("add charm \u{1b}[2J").ends_with("1. \u{fffd}[2J.")
}
