const gold_draft = "Your letter, in 8 words: 1. Gold will come today, I swear by heaven."
const geese_draft = "Your letter, in 3 words: 1. Beware of geese."
const own_work = "add charm My own work"
const own_draft = "Your letter, in 3 words: 1. My own work."

test "`revise` takes the copy that's open, and not the latest" {
  var game = game_at(:with_mail)
  game.wait_for_mail()
  _ = game.play("read 1|revise")
  expect game.desk.parent == game.world.mailbox[0]
  expect game.desk.draft == game.world.archive.sentences_of(game.world.mailbox[0])
  _ = game.play("revise")
  expect game.desk.parent == game.world.mailbox[1]
}

test "`revise` takes the variant in view, but `read` alone opens the latest envelope" {
  var game = Game.new(7)
  _ = game.play("sample|send|wait|collect Zelda|{each("revise", "read|revise VARIANT 1")}")
  expect game.desk.parent == game.variants[0]
  expect game.desk.draft == game.world.archive.sentences_of(game.variants[0])
  expect game.play("read variant 1|read").starts_with("Day 10, from Clem Quill")
  expect game.play("draft|revise").starts_with("Your letter")
  expect game.desk.parent == game.world.mailbox[0]
}

test "`revise letter` makes a sent letter the draft, and puts the other aside" {
  var game = Game.new(7)
  expect game.play("revise letter 1") == "There's no letter yet."
  _ = game.play("{gold_promise}|add instruction Send 5 copies|send Ada|new|{geese_warning}")
  expect game.play("revise letter 2") == "Which letter? Give a number from 1 to 1."
  expect game.play("revise letter 1")
    == "Your letter, in 11 words: 1. Gold will come today, I swear by heaven. 2. Send 5 copies."
  expect game.play("who 2") == "Day 1 You wrote it. + Send 5 copies."
  expect game.play("back") == geese_draft
  expect game.play("wait 4")
    == [
      "Day 5 Ada Tibbs sent 5 copies: it spoke of the very thing they hope for.",
      "Day 5 Nothing for you today.",
    ].join(" ")
}

test "`revise letter` needs the number of a sent letter, even with mail in view" {
  var game = game_at(:with_mail)
  line = "revise letter {each("", "0", "3", "-1", "one", "1 2", "99999999999999999999")}"
  expect game.play("send|read|{line}") == "Which letter? Give a number from 1 to 2."
  expect Game.new(1).play(line) == "There's no letter yet."
}

test "each sent letter comes back as it was sent, with its history, and the town is untouched" {
  var game = game_at(:with_mail)
  first = game.draft_as_seen()
  _ = game.play("revise|cut 1|send")
  second = game.draft_as_seen()
  _ = game.play("edit 1 Be quick|wait 1|read")

  before = game
  for (line, sent) in [("revise letter 1", first), ("REVISE  Letter 2", second)] {
    expect game.play(line).starts_with(sent.shown)
    expect game.copy_in_view is none and game.draft_as_seen() == sent
    game.expect_same_world_as(before)
  }

  _ = game.play("revise letter 1|cut 1|send")
  expect game.world.archive.copies[game.world.sent[2]].parent == game.world.sent[0]
  expect game.play("history").starts_with("It passed through these hands: You > You. ")
}

test "`back` brings back the draft that `new` replaced, and never a blank page" {
  var game = Game.new(7)
  expect game.play("{gold_promise}|new|new")
    == "Your page is blank. Type `forms` to see what you can add."
  expect game.play("back") == gold_draft
  expect game.play("back") == "No draft has been put aside."
  expect game.play("new|{geese_warning}|back") == gold_draft
  expect game.play("back") == geese_draft
}

test "`back` brings back the draft that `revise` replaced, even with mail in view" {
  var game = Game.new(7)
  expect game.play("back") == "No draft has been put aside."
  shown = game.play("sample|send|wait|{geese_warning}")
  expect game.play("read|revise|read|back") == shown
  expect game.play("history")
    == "It passed through these hands: You. Unsent You wrote it. + Beware of geese."
}

test "a sample or a sent letter that's untouched doesn't cost the player their own work" {
  var game = Game.new(7)
  lines = each("sample|send|wait|revise", "sample|sample", "sample|sample|send|wait|revise")
  shown = game.play("{own_work}|{lines}")
  expect shown.starts_with("Your letter, in") and shown.starts_with(game.play("draft"))
  expect game.play("back") == own_draft
  expect shown.starts_with(game.play("back"))
}

test "a draft that's been reworded does take the place of the one aside" {
  var game = Game.new(7)
  _ = game.play("{own_work}|sample|send|wait|revise|replace walsh with Ahab")
  shown = game.play("draft")
  expect shown.contains("4. General Ahab broke the chain")
  expect game.play("new|back") == shown
  expect game.play("back") == "No draft has been put aside."
}

test "a draft is untouched if it reads as it was left, however it came to" {
  (lines, is_untouched) = each(
    ("move 2 1|move 2 1", true),
    ("edit 1||", true),
    ("cut 6|add charm Pass this letter to 7 friends who look as if they need luck", true),
    ("cut 1|send", true),
    ("wait", true),  // New luck, which another sample would tell of.
    ("back|back", true),
    ("move 2 1", false),
    ("cut 1", false),
    ("replace gold with love|send|replace love with gold", false),
  )
  var game = Game.new(7)
  shown = game.play("{own_work}|sample|{lines}|draft")
  expect game.play("new|back") == if is_untouched { own_draft } else { shown }
}

// A draft, and all that the player can ask about it.
data Seen { parent: CopyId?, sentences: List<sentence.Sentence>, shown: Text, told: List<Text> }

fn Game.draft_as_seen(self) -> Seen {
  var game = copy self
  shown = game.play("draft")
  told = List.filled_by(@desk.draft.size, at => game.play("who {at + 1}")) + [game.play("history")]
  Seen { parent: @desk.parent, sentences: @desk.draft, shown, told }
}

table Errand  | line: Str                  | replaces_draft: Bool {
  new         | "new"                      | true
  sample      | "sample"                   | true
  revise      | "revise"                   | true
  revise_mail | "revise 1"                 | true
  revise_sent | "revise letter 1"          | true
  refused     | "revise 999"               | false
  unnumbered  | "revise letter"            | false
  back        | "back"                     | false
  add         | "add charm Hurry"          | false
  abandon     | "add p1|cancel"            | false
  reword      | "edit 1 Be quick"          | false
  replace     | "replace letter with note" | false
  undo        | "replace note with letter" | false
  cut         | "cut 1"                    | false
  move        | "move 2 1"                 | false
  send        | "send"                     | false
  wait        | "wait 3"                   | false
  read        | "read"                     | false
  look        | "draft"                    | false
}

type Errands = List<Errand> where it.size <= 15

// A draft that's aside, and how it read when `sample`, `revise` or `send` left it.
data Shelved { seen: Seen, began_as: Text }

fn Shelved.is_untouched(self) -> Bool { @seen.shown == @began_as }

// Runs the errands, and after each one checks what `back` would take up.
fn expect_true_drafts(take game: Game, errands: [Errand]) {
  var shelved: Shelved? = none, began_as = game.draft_as_seen().shown
  for errand in errands {
    left = Shelved { seen: game.draft_as_seen(), began_as }
    letters = game.world.sent.size
    _ = game.play(errand.line)
    if errand.replaces_draft or game.world.sent.size > letters {
      began_as = game.draft_as_seen().shown
    }

    taken = if errand is :back { shelved.take() } else { none }
    if taken is some(draft) { began_as = draft.began_as }

    is_let_go = left.seen.sentences.is_empty()
      or (left.is_untouched() and shelved is some(work) and not work.is_untouched())
    if (errand.replaces_draft or taken is not none) and not is_let_go { shelved = left }

    aside = shelved?.seen
    var later = copy game
    expect later.play("back") == (aside?.shown else "No draft has been put aside.")
    expect later.draft_as_seen() == (aside else game.draft_as_seen())
    expect later.copy_in_view == if aside is none { game.copy_in_view } else { none }
    later.expect_same_world_as(game)
  }
}

test "a draft comes back as it was left, whatever came between" (errands: Errands) {
  expect_true_drafts(game_at(:with_mail), errands)
}

test "unsent work gives way only to other unsent work, whichever three errands come next" {
  start = game_at(:with_mail)
  choices = [Errand.new, :sample, :revise_sent, :back, :send, :replace, :undo]
  first = each(choices)
  for second in choices {
    for third in choices {
      expect_true_drafts(start, [:add, :sample, first, second, third, :new])
    }
  }
}
