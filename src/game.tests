import ./sentence { Sentence }

// Types each of the lines between the bars, and returns the last reply without its line breaks.
fn Game.play(edit self, lines: Str) -> Text {
  var reply = List<Text>()
  for line in lines.split('|') { reply = @respond(line) }
  unicode.words(reply.join(" ")).join(" ")
}

const gold_promise = "add promise Gold will come today, I swear by heaven"
const geese_warning = "add warning Beware of geese"

test "a letter is assembled from forms and own words" {
  var game = Game.new(1)
  expect game.play("add o1|Aunt Jo") == "What place? [Venezuela]"
  expect game.play("|ADD warning  beware of geese|add i1|cancel|move 2 1")
    == "Your letter, in 12 words: 1. Beware of geese. 2. This letter was begun by Aunt Jo in Venezuela."
  expect game.play("cut 1|edit 1||Hull")
    == "Your letter, in 9 words: 1. This letter was begun by Aunt Jo in Hull."
}

test "own words aren't given a second closing mark" {
  var game = Game.new(1)
  expect game.play("add origin Dear friend,|add warning She said “Beware.”|add charm (Or else!)")
    == "Your letter, in 7 words: 1. Dear friend, 2. She said “Beware.” 3. (Or else!)"
}

test "a refusal says what to do" {
  var game = Game.new(1)
  expect game.play("cut 1") == "There's no sentence yet."
  expect game.play("sample|cut 7") == "Which sentence? Give a number from 1 to 6."
  expect game.play("new york") == "Type `new` by itself."
  expect game.play("dance") == "I don't know \"dance\". Type `help` for the commands."
  expect game.play("add i1|0") == "Give a whole number, from 1 up. How many copies? [5]"
  expect game.desk.draft.size == 6
}

test "control characters don't reach the terminal" {
  var game = Game.new(1)
  expect game.play("add charm \u{1b}[2J").ends_with("1. \u{fffd}[2J.")
}

fn Game.wait_for_mail(edit self) {
  before = @world.mailbox.size
  while @world.mailbox.size == before {
    expect not @world.is_quiet()
    _ = @play("wait")
  }
}

test "a letter comes back, is revised, and comes back again" {
  var game = Game.new(1)
  expect game.play("mailbox") == "Your mailbox is empty."
  expect game.play("read") == "There's no envelope yet."
  _ = game.play("sample|send")
  game.wait_for_mail()
  expect game.play("read").contains("your letter 1, after")
  expect game.play("cut 1") == "Type `revise` to work on this copy, or `draft` to go back to yours."

  opened = game.play("read 1")
  _ = game.play("wait 14|revise 1|add promise I swear by heaven: love, gold and health today|send")
  expect game.world.archive.copies[game.world.sent[1]].parent == game.world.mailbox[0]
  expect game.play("read 1") == opened
  while not game.play("mailbox").contains("your letter 2") {
    expect game.world.day < 100
    game.wait_for_mail()
  }
}

test "a testimonial that comes back can be cut, but not reworded or filled in again" {
  var game = Game.new(1)
  _ = game.play("sample|send")
  game.wait_for_mail()
  _ = game.play("revise")

  draft = game.desk.draft
  at = draft.find_where(sentence => sentence.kind is :testimonial) else panic("it has one")
  expect game.play("edit {at + 1} {each("", "I won a million")}")
    == "That's how it happened. You can cut a testimonial, but not reword it."
  expect game.desk.draft == draft
  _ = game.play("cut {at + 1}")
  expect game.desk.unsent_changes() == [Change.dropped(draft[at])]
}

test "a letter that's one charm doesn't come back as a blank page" {
  var game = Game.new(156)
  charm = "Send 5 copies today; I swear by heaven; for gold; love and health, as Ada; Hugo; Nell; Maud and Percy did"
  _ = game.play("add charm {charm}|send")
  game.wait_for_mail()
  expect game.play("read").contains("1. Send 9 copies today")  // Gossips have raised the count.
}

test "a letter goes to everyone named, or to nobody" {
  var game = Game.new(1)
  expect game.play("send") == "Your page is blank. Try `sample`."
  expect game.play("sample|send ada, Zorro") == "Nobody in town is called \"Zorro\"."
  expect game.world.is_quiet()
  expect game.play("send ada, Hugo, ADA")
    == "After dark, you post letter 1 to Ada and Hugo. Now `wait`."
}

test "a wait stops at its last day, or at news" {
  var game = Game.new(1)
  expect game.play("wait 2") == "Day 3 Nothing for you today."
  report = game.play("add charm hello|send Ada|wait 1000")
  expect report.contains("dropped it: they saw no instruction to pass it on.")
  expect report.ends_with("The last copy is gone, and the chain is broken.")
  expect game.play("wait 9223372036854775807").contains("Luck!")
}

// What comes of sending Ada a promise, and whatever these lines add to it.
fn news_of_ada(lines: Str) -> Text {
  var game = Game.new(7)
  game.play("add promise Gold will come today, I swear by heaven|{lines}|send Ada|wait 4")
}

test "a reader finds the count in everyday phrases" {
  (lines, sent) = each(
    ("add instruction Send this to 5 of your friends", "5 copies"),
    ("add instruction Make 7 handwritten copies", "7 copies"),
    ("add instruction Send this to six of your very best neighbours", "6 copies"),
    ("add instruction Send this to 6 of your very best old friends", "3 copies"),
    ("add instruction Send this within 6 days to your friends", "3 copies"),
    ("add instruction Send 5 copies|add warning One man forgot to send copies", "5 copies"),
    ("add instruction Send 5 copies|add instruction Pass this to one good friend", "1 copy"),
  )
  expect news_of_ada(lines)
    == [
      "Day 5 Ada Tibbs sent {sent}: it spoke of the very thing they hope for.",
      "Day 5 Nothing for you today.",
    ].join(" ")
}

test "a T by itself doesn't cancel an instruction" {
  expect news_of_ada("add instruction {each("Win a T-shirt:", "Mrs T. says")} send 5 copies")
    .starts_with("Day 5 Ada Tibbs sent 5 copies")
}

test "a word cancels only its own clause, whose number isn't the count" {
  (instruction, sent) = each(
    ("Don't delay, send 5 copies", 5),
    ("Send no money. Make 5 copies", 5),
    ("Do not send 9 copies. Send this to 6 dear, good friends", 6),
    ("Pass this on; never send it to 7 people", 3),
  )
  expect news_of_ada("add instruction {instruction}")
    == [
      "Day 5 Ada Tibbs sent {sent} copies: it spoke of the very thing they hope for.",
      "Day 5 Nothing for you today.",
    ].join(" ")
}

test "a later clause can be canceled too" {
  expect news_of_ada("add instruction Be wise, do not send 5 copies")
    == [
      "Day 5 Ada Tibbs dropped it: they saw no instruction to pass it on.",
      "Day 5 The last copy is gone, and the chain is broken.",
    ].join(" ")
}

test "a reader balks at a large count, however it's put" {
  expect news_of_ada("add instruction Send this to 500 {each("friends", "of your friends")}")
    == [
      "Day 5 Ada Tibbs dropped it: they balked at so many copies.",
      "Day 5 The last copy is gone, and the chain is broken.",
    ].join(" ")
}

test "a deadline sways a reader, even after a longer span of days" {
  var game = Game.new(7)
  _ = game.play("add promise Gold will stay 30 days, and come in 3 days|add charm Send 5 copies")
  expect game.play("send Ada|wait 4").starts_with("Day 5 Ada Tibbs sent 5 copies")
}

test "the player is told when the town is tired" {
  var game = Game.new(1)
  expect not game.play("sample|send").contains("weary")
  while game.world.day < 20 { _ = game.play("wait 1") }
  expect game.play(each("send", "revise", "revise letter 1"))
    .contains("people are weary of copying")
}

table Revision | lines: Str {
  reword       | "edit 1 Our town has had this 3 times, and loved it"
  cut          | "cut 2"
  reorder      | "move 3 1"
  add          | "add p2|||move 1 2"
  testify      | "add t1|1"
  repeat       | "add charm Hurry|add charm Hurry"
  replace      | "replace letter with note|replace a with A|replace friends with people"
}

type Revisions = List<Revision> where it.size <= 6

test "news and visits tell what became of a letter" {
  var game = Game.new(1)
  _ = game.play("add charm hello|send Ada, Hugo")
  expect game.play("news").ends_with("passed on 0 times, with 2 in the post. In 2 of 2: Hello.")
  expect game.play("wait|news").ends_with(
    [
      "Letter 1 has reached 2 people and been passed on 0 times, with 0 in the post.",
      "Dropped 2 times: they saw no instruction to pass it on.",
    ].join(" ")
  )
  expect game.play("visit ada").contains("and dropped it: they saw no instruction")
  expect not game.play("visit Zelda").contains("Last read")
  expect game.respond("town").size == 65
}

table Word    | text: Str {
  nothing     | ""
  one         | "1"
  pair        | "2 1"
  zero        | "0"
  huge        | "9223372036854775807"
  promise     | "p1"
  testimonial | "t2"
  own_words   | "warning 3 days, and woe"
  rewording   | "1 send 9223372036854775807 copies"
  neighbor    | "Ada"
  comma       | ","
  cancel      | "cancel"
  letter      | "letter"
  sent_letter | "letter 1"
  envelope    | "envelope 1"
  variant     | "variant 1"
  two_copies  | "1 with letter 1"
  two_words   | "letter with note"
}

// Lines that the game usually accepts, so that a random game gets somewhere.
table Move    | line: Str {
  read_latest | "read"
  read_first  | "read 1"
  ask         | "who 2"
  history     | "history"
  revise      | "revise"
  look        | "draft"
  back        | "back"
  testify     | "add t3"
  add         | "add charm Send 2 copies, and be quick"
  refill      | "edit 1"
  reword      | "edit 2 Gold will come today"
  replace     | "replace days with years"
  cut         | "cut 1"
  move        | "move 2 1"
  send        | "send"
  wait        | "wait 2"
  collect     | "collect Agnes"
  compare     | "compare variant 1 with 1"
}

type Typed = move(Move) | order(Command, Word) | reply(Word) | noise(Command?, Text)

// Where a game stands before the lines that a test types.
table Start | has_mail: Bool | lines: Str {
  blank     | false          | "new"
  writing   | false          | "sample"
  with_mail | true           | "mailbox"
  studying  | true           | "read"
  revising  | true           | "revise|cut 1"
  answering | true           | "revise|add t2|Hull"
  borrowing | true           | "collect Hugo"
}

fn game_at(start: Start) -> Game {
  var game = Game.new(1)
  if start.has_mail {
    _ = game.play("sample|send")
    game.wait_for_mail()
  }

  _ = game.play(start.lines)
  game
}

fn Game.expect_same_as(self, other: Game) {
  expect @desk == other.desk and @copy_in_view == other.copy_in_view and @is_over == other.is_over
  expect @aside == other.aside and @notebook == other.notebook
  expect @variants == other.variants and @collected_on == other.collected_on
  @expect_same_world_as(other)
}

// Dice can't be compared, so this looks at what they do next.
fn Game.expect_same_world_as(self, other: Game) {
  var ours = copy @world, theirs = copy other.world
  expect ours.day == theirs.day and ours.archive == theirs.archive
  expect ours.sent == theirs.sent and ours.mailbox == theirs.mailbox
  expect ours.circulating() == theirs.circulating() and ours.readings == theirs.readings
  expect ours.lives == theirs.lives and ours.player_diary == theirs.player_diary
  expect ours.pick_recipients(8) == theirs.pick_recipients(8)
}

// Types a line as `respond` does, and checks what has to hold after any line.
fn Game.try_line(edit self, line: Str) {
  before = self
  var page = Page.new()
  @act(tidied(line), edit page) catch _ {
    expect page.lines.is_empty()
    @expect_same_as(before)
  }

  @desk.ask(@world.player_diary, edit page)

  posted = before.world.archive.copies
  expect @world.archive.copies.first_items(posted.size) == posted
  expect Set.of(@desk.draft.map(sentence => sentence.id)).size == @desk.draft.size
}

test "no line crashes the game, and a refused one changes nothing" (
  start: Start,
  lines: List<Typed>,
) {
  var game = game_at(start)
  for typed in lines {
    game.try_line(match typed {
      :move(usual) => "{usual.line}"
      :order(verb, word) => "{verb.name} {word.text}"
      :reply(word) => "{word.text}"
      :noise(verb, text) => "{verb?.name else ""} {text}"
    })
  }
}

test "every command is tried with every word, wherever the game stands" {
  start = game_at(each(Start.all))
  for verb in [""] + Command.all.map(verb => "{verb.name}") {
    for word in Word.all {
      var game = copy start
      game.try_line("{verb} {word.text}")
    }
  }
}

test "`help` lists both ways back" {
  lines = Game.new(1).respond("help")
  expect lines.any(line => line.starts_with("  back "))
  expect lines.any(line => line.contains("`revise letter N`"))
}

// Like `play`, but keeps the reply's line breaks and indents.
fn Game.printed(edit self, lines: Str) -> Text {
  var reply = List<Text>()
  for line in lines.split('|') { reply = @respond(line) }
  reply.join("\n")
}

// Letter 2 is a revision of variant 1, and letter 3 is a new one.
fn game_with_three_letters() -> Game {
  var game = Game.new(7)
  _ = game.play("sample|send|wait 2|collect Hester|revise|move 6 1|cut 3")
  _ = game.play("edit 2 This letter was begun in our town|send Ada|new|{geese_warning}|send Ada")
  game
}

// Plays for 60 days and collects a copy on most of them. On days 30 and 45 it revises the latest
// variant, and sends that.
fn fieldwork_game(seed: Int, revisions: [Revision]) -> Game {
  var game = Game.new(seed)
  _ = game.play("sample|send")
  while game.world.day < 60 {
    _ = game.play("wait 1|collect {game.world.town.people[game.world.day].first_name}")
    if game.world.day is 30 | 45 {
      _ = game.play("draft|revise variant {game.variants.size}")
      for revision in revisions { _ = game.play(revision.lines) }
      _ = game.play("send")
    }
  }

  game
}

// The copy and its ancestors, newest first.
fn Game.line_of(self, id: CopyId) -> List<CopyId> {
  [id] + if @world.archive.copies[id].parent is some(parent) { @line_of(parent) } else { [] }
}

fn Game.plain_title(self, id: CopyId) -> Text? {
  if @world.mailbox.find(id) is some(at) { return "envelope {at + 1}" }
  if @variants.find(id) is some(at) { return "variant {at + 1}" }
  "letter {(try @world.sent.find(id)) + 1}"
}

test "`help` lists the fieldwork, and each way to name a copy" {
  var game = Game.new(1)
  expect game.play("help").contains(
    each(
      "collect NAME",
      " family ",
      "compare A with B",
      "read variant",
      "revise variant",
      "envelope N",
    )
  )
}

test "`help` lists `replace`" {
  expect Game.new(1).respond("help").any(line => line.starts_with("  replace OLD with NEW  change"))
}

test "someone who shortens a letter that's within their patience thought it wordy" {
  var game = Game.new(19)
  _ = game.play("add promise Gold and health will be yours today by heaven, and I swear it")
  expect game.play("add instruction Send 5 copies").starts_with("Your letter, in 16 words:")
  expect game.play("visit Ada").contains("patience for about 70 words")
  expect game.play("send Ada|wait 9|collect Ada").ends_with("leveling. That makes 1 of 13.")

  told = [
    "Ada Dimmock thought it wordy, and shortened it.",
    "- Gold and health will be yours today by heaven, and I swear it.",
    "+ Gold and health will be yours today by heaven.",
  ].join(" ")
  for line in ["who 1", "history"] { expect game.play(line).ends_with("Day 3 {told}") }
  expect game.play("notebook").starts_with(
    "You've collected 1 of 13 ways that a letter changes. LEVELING: {told} (Not found yet. Try"
  )
  expect game.play("notebook").count("Not found yet") == 12
}

test "a copyist skips a dull sentence that she had only shortened, and keeps what moved her" {
  var game = Game.new(228)
  expect game.play("sample|send Ada|wait 9").contains("it spoke of the very thing they hope for")
  expect game.printed("collect Ada") == """
    Ada Jessop lends you variant 1.
    Day 6, from Ada Jessop: your letter 1, after 1 copyist.

    ~  1. These words have been round the world 9 times.
       2. A purse of gold will be yours within 4 days, whether you deserve it or
          not.
    ~  3. I myself fell off a ladder and got up in perfect health.
    ~  4. Pass this letter to 7 friends.

    (~ reworded, + new, 2 sentences lost.) Try `who 1`, `history` or `revise`.
    New in your `notebook`: leveling and omission. That makes 2 of 13.
    """

  told = game.play("history")
  expect told.count("Day 6 Ada Jessop ran out of patience, and shortened it.") == 3
  expect told.ends_with(
    [
      "Day 6 Ada Jessop found it dull, and skipped it.",
      "- This letter was begun by Captain Alvarez in Venezuela.",
      "Day 6 Ada Jessop found it dull, and skipped it.",
      "- General Walsh, who thought it all a joke, broke the chain and lost everything.",
    ].join(" ")
  )
}

test "a copyist doesn't cut own words with several commas down to a fragment" {
  promise = "Gold, love, and health will be yours today, I swear by heaven"
  var game = Game.new(19)
  _ = game.play("add promise {promise}|add instruction Send 5 copies")
  expect game.play("send Ada|wait 9|collect Ada").contains("1. {promise}. 2. Send 5 copies.")

  // This Ada has no patience for it, so it goes whole.
  warning = "If you break the chain, as Walsh did, you will be ruined"
  game = Game.new(0)
  expect game.play("sample|add warning {warning}|send Ada|wait 9|collect Ada|history")
    .ends_with("Ada Hobday found it dull, and skipped it. - {warning}.")
}

test "all that can be cut from own words is the part from their only comma, after a joining word" {
  joints = [", and ", ", but ", ", for ", ", as ", ", which ", ", though "]
  links = joints[..] + [", ", ",", ", ask ", ", And ", " and ", "; "]
  start = game_at(:writing)
  command = each("add warning", "edit 1")
  for first in links {
    for second in links {
      var game = copy start
      _ = game.play("{command} Gold{first}2 days{second}love")
      typed = game.desk.draft.first_where(sentence => sentence.text().starts_with("Gold"))
        else panic("it's in the draft")

      expect Sentence { ..typed, phrases: typed.gist() }.text()
        == if joints.has(first) and not second.has(',') {
          "Gold."
        } else if joints.has(second) and not first.has(',') {
          "Gold{first}2 days."
        } else {
          typed.text()
        }
    }
  }
}

test "an answer's full stop doesn't land in mid-sentence" {
  var game = Game.new(7)
  expect game.play("add p1|Gold.||add o1|Dr. Smith.|Washington D.C.|add p3|Far away...|")
    == [
      "Your letter, in 40 words:",
      "1. Gold will be yours within 4 days, whether you deserve it or not.",
      "2. This letter was begun by Dr. Smith in Washington D.C.",
      "3. A stranger from Far away..., wearing an unusual hat, will bring you news of an absent friend.",
    ].join(" ")
}
