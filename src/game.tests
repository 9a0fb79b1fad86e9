// The helpers that several features' tests share, and the tests of the game as a whole. A feature's
// own tests and model are beside its code, as game_drafts.tests is beside game_drafts.stet.

// Types each of the lines between the bars, and returns the last reply.
fn Game.printed(edit self, lines: Str) -> Text {
  var reply = List<Text>()
  for line in lines.split('|') { reply = @respond(line) }
  reply.join("\n")
}

// The same, without the reply's line breaks and indents.
fn Game.play(edit self, lines: Str) -> Text { unicode.words(@printed(lines)).join(" ") }

fn Game.wait_for_mail(edit self) {
  before = @world.mailbox.size
  while @world.mailbox.size == before {
    expect not @world.is_quiet()
    _ = @play("wait")
  }
}

const gold_promise = "add promise Gold will come today, I swear by heaven"
const geese_warning = "add warning Beware of geese"

// Games to start from.

// Where a game stands before the lines that a test types.
table Start | has_mail: Bool | lines: Str {
  blank     | false          | "new"
  writing   | false          | "sample"
  with_mail | true           | "mailbox"
  studying  | true           | "read"
  revising  | true           | "revise|cut 1"
  answering | true           | "revise|add t2|Hull"
  borrowing | true           | "collect Hugo"
}

fn game_at(start: Start) -> Game {
  var game = Game.new(1)
  if start.has_mail {
    _ = game.play("sample|send")
    game.wait_for_mail()
  }

  _ = game.play(start.lines)
  game
}

// Letter 2 is a revision of variant 1, and letter 3 is a new one.
fn game_with_three_letters() -> Game {
  var game = Game.new(7)
  _ = game.play("sample|send|wait 2|collect Hester|revise|move 6 1|cut 3")
  _ = game.play("edit 2 This letter was begun in our town|send Ada|new|{geese_warning}|send Ada")
  game
}

table Revision | lines: Str {
  reword       | "edit 1 Our town has had this 3 times, and loved it"
  cut          | "cut 2"
  reorder      | "move 3 1"
  add          | "add p2|||move 1 2"
  testify      | "add t1|1"
  repeat       | "add charm Hurry|add charm Hurry"
  replace      | "replace letter with note|replace a with A|replace friends with people"
}

type Revisions = List<Revision> where it.size <= 6

// Plays for 60 days and collects a copy on most of them. On days 30 and 45 it revises the latest
// variant, and sends that.
fn fieldwork_game(seed: Int, revisions: [Revision]) -> Game {
  var game = Game.new(seed)
  _ = game.play("sample|send")
  while game.world.day < 60 {
    _ = game.play("wait 1|collect {game.world.town.people[game.world.day].first_name}")
    if game.world.day is 30 | 45 {
      _ = game.play("draft|revise variant {game.variants.size}")
      for revision in revisions { _ = game.play(revision.lines) }
      _ = game.play("send")
    }
  }

  game
}

// Ways to look at a game.

fn Game.expect_same_as(self, other: Game) {
  expect @desk == other.desk and @copy_in_view == other.copy_in_view and @is_over == other.is_over
  expect @aside == other.aside and @notebook == other.notebook
  expect @variants == other.variants and @collected_on == other.collected_on
  @expect_same_world_as(other)
}

// Dice can't be compared, so this looks at what they do next.
fn Game.expect_same_world_as(self, other: Game) {
  var ours = copy @world, theirs = copy other.world
  expect ours.day == theirs.day and ours.archive == theirs.archive
  expect ours.sent == theirs.sent and ours.mailbox == theirs.mailbox
  expect ours.circulating() == theirs.circulating() and ours.readings == theirs.readings
  expect ours.lives == theirs.lives and ours.player_diary == theirs.player_diary
  expect ours.pick_recipients(8) == theirs.pick_recipients(8)
}

// The copy and its ancestors, newest first.
fn Game.line_of(self, id: CopyId) -> List<CopyId> {
  [id] + if @world.archive.copies[id].parent is some(parent) { @line_of(parent) } else { [] }
}

// The models' own way to name a copy.
fn Game.plain_title(self, id: CopyId) -> Text? {
  if @world.mailbox.find(id) is some(at) { return "envelope {at + 1}" }
  if @variants.find(id) is some(at) { return "variant {at + 1}" }
  "letter {(try @world.sent.find(id)) + 1}"
}

// A whole game.

test "the game in README.md goes as shown" {
  var game = Game.new(7)
  expect game.play("sample|send|wait")
    .ends_with("Day 10 An envelope lands in your mailbox. Type `read 1`.")
  expect game.play("read 1")
    .starts_with("Day 10, from Clem Quill: your letter 1, after 4 copyists.")
  expect game.play("who 4").contains("Day 5 Enoch Larkin ran out of patience, and shortened it.")
  expect game.printed("collect Quentin|family") == """
    Letter 1, day 1: 27 descendants.
      Day 2, Quentin Tibbs (variant 1): 17 descendants.
        Day 10, Clem Quill (envelope 1): 0 descendants.
    """
  expect game.play("compare variant 1 with letter 1").contains("Sentences alike: 5. A: Pass this")
  expect game.play("revise 1|edit 5 Pass this letter to 5 friends|replace gold with silver")
    .starts_with("Reworded 1 sentence. Your letter, in 71 words: 1. A purse of silver")
  expect game.play("send").starts_with("After dark, you post letter 2 to Jonas, Keziah, Percy")
}

// The commands that have no part of their own.

test "`help` lists every command" {
  expect Game.new(7).printed("help") == """
      sample            start from a ready-made letter
      new               start from a blank page
      forms [KIND]      list the sentences you can build with
      add FORM          add one and fill in its blanks, as in `add p1`, or write
                        your own, as in `add warning Beware of geese`
      edit N [WORDS]    fill in sentence N again, or rewrite it
      replace OLD with NEW  change a word throughout your letter, except in
                            testimonials, as in `replace gold with love`
      cut N             take sentence N out
      move N TO         put sentence N somewhere else
      draft             look at your letter
      back              take up the draft that `new`, `sample` or `revise` put
                        aside
      send [NAME, ...]  post it to eight people, or to those you name
      wait [DAYS]       let time pass, until there's news for you
      mailbox           list the copies that have come back
      read [COPY]       open one of them, as in `read 1` or `read envelope 1`, or
                        a variant, as in `read variant 1`
      who N             ask who changed sentence N of the letter in view
      history           see every change to it, including what was lost
      revise [COPY]     make a copy your draft, as in `revise envelope N`, `revise
                        variant N` or `revise letter N`
      collect NAME      borrow the last copy that they wrote, as your next
                        variant, once a day
      family            see how your envelopes and variants descend from your
                        letters
      compare A with B  see how two copies differ, and who made them differ. Each
                        is `envelope N` (or just N), `variant N` or `letter N`
      notebook          see the kinds of change that you've collected
      news              hear how far your letters have spread, and why not further
      town              list the townspeople
      visit NAME        call on one, and hear of their luck
      help              show this list
      quit              leave town for good
    """
}

test "`quit` ends the game, even while a blank is asked for" {
  var game = Game.new(7)
  expect game.play(each("quit", "add w1|quit"))
    == "You have broken the chain. Nothing happens, so far."
  expect game.is_over
}

test "news and visits tell what became of a letter" {
  var game = Game.new(1)
  _ = game.play("add charm hello|send Ada, Hugo")
  expect game.play("news").ends_with("passed on 0 times, with 2 in the post. In 2 of 2: Hello.")
  expect game.play("wait|news").ends_with(
    [
      "Letter 1 has reached 2 people and been passed on 0 times, with 0 in the post.",
      "Dropped 2 times: they saw no instruction to pass it on.",
    ].join(" ")
  )
  expect game.play("visit ada").contains("and dropped it: they saw no instruction")
  expect not game.play("visit Zelda").contains("Last read")
  expect game.respond("town").size == 65
}

test "`news` and `visit` follow a chain as it spreads" {
  var game = Game.new(7)
  expect game.play("news") == "Day 1 in Ganderford. Weary of copying: 0 of 64."
  expect game.play("sample|send Ada, Hugo, Quentin")
    == "After dark, you post letter 1 to Ada, Hugo and Quentin. Now `wait`."
  expect game.printed("wait 6") == """
    Day 5   Ada Tibbs sent 7 copies: it spoke of the very thing they hope for.
    Day 5   Quentin Tibbs sent 7 copies: somebody swore that it worked.
    Day 6   Hugo Whelk sent 7 copies: it spoke of the very thing they hope for.
    Day 7   Nothing for you today.
    """
  expect game.printed("news") == """
    Day 7 in Ganderford. Weary of copying: 4 of 64.

    Letter 1 has reached 5 people and been passed on 4 times, with 25 in the post.
      Dropped 1 time: they had copied one too lately.
      Dropped 1 time: they balked at so many copies.
      In 25 of 25: A purse of gold will be yours within 4 days, whether you
                   deserve it or not.
      In 25 of 25: I myself was cured of hiccups by a passing goose, and you may
                   draw your own conclusions.
      In 25 of 25: General Walsh, who thought it all a joke, broke the chain and
                   lost everything.
    """
  expect game.printed("visit Ada") == """
    Ada Tibbs, carter, hopes for money. Dislikes a threat, and can't bear to pass
    one on. Has patience for about 90 words, and writes to Lottie, Alfie, Edwin,
    Mabel, Rhoda, Dinah, Phoebe and Enoch.
    Is weary of copying just now.
    Last read a copy on day 5, and sent 7 copies: it spoke of the very thing they
    hope for.
    Has had no luck yet.
    """
  expect game.play("send Ada|wait 9") == "Day 9 An envelope lands in your mailbox. Type `read 1`."
  expect game.printed("visit Noah") == """
    Noah Gedge, thatcher, hopes for money. Loves a true story, and never tells a
    number the same way twice. Has patience for about 150 words, and writes to
    Wilf, Lemuel, Clem, Cyrus, Ursula, Thea, Edwin and Bertha.
    Is weary of copying just now.
    Last read a copy on day 8, and sent 7 copies: it spoke of the very thing they
    hope for.
    Tells you of their luck:
    Day 5   "I guessed the weight of the vicar's pig."
    """
}

test "`visit` needs the name of someone in town" {
  var game = Game.new(7)
  expect game.printed("visit ada tibbs") == """
    Ada Tibbs, carter, hopes for money. Dislikes a threat, and can't bear to pass
    one on. Has patience for about 90 words, and writes to Lottie, Alfie, Edwin,
    Mabel, Rhoda, Dinah, Phoebe and Enoch.
    Has had no luck yet.
    """
  expect game.play("visit Bob") == "Nobody in town is called \"Bob\"."
  expect game.play("visit") == "Give a name. `town` lists them."
}

test "`town` lists everyone by name" {
  expect Game.new(7).printed("town") == """
    NAME               TRADE         TEMPER     HOPES FOR
    Ada Tibbs          carter        kindly     money
    Agnes Eddowes      cooper        thrifty    a homecoming
    Alfie Inchbald     hatter        gossipy    money
    Amos Quill         glazier       thrifty    a homecoming
    Barnaby Sallow     beekeeper     dreamy     health
    Beatrix Cobbold    innkeeper     skeptical  money
    Bertha Yaxley      baker         kindly     a good harvest
    Bram Oddie         draper        devout     a homecoming
    Cecily Cobbold     clockmaker    thrifty    money
    Clem Quill         weaver        gossipy    money
    Cora Cobbold       baker         anxious    love
    Cyrus Rudd         cooper        skeptical  a good harvest
    Delia Gedge        mole-catcher  homebound  a homecoming
    Dinah Mudge        chandler      gossipy    money
    Dorcas Inchbald    gravedigger   kindly     love
    Edith Oddie        nurse         kindly     health
    Edwin Whelk        beekeeper     skeptical  a good harvest
    Effie Mudge        cooper        gossipy    money
    Enoch Larkin       fishmonger    homebound  health
    Ezra Cobbold       piano-tuner   devout     money
    Felix Cobbold      baker         dreamy     love
    Flora Blunt        miller        kindly     a good harvest
    Gideon Quill       farrier       skeptical  a homecoming
    Greta Varley       lamplighter   kindly     a good harvest
    Hattie Crake       printer       gossipy    love
    Hester Gedge       fishmonger    anxious    money
    Horace Oddie       mole-catcher  homebound  money
    Hugo Whelk         wheelwright   thrifty    money
    Ida Pargeter       teacher       dreamy     a homecoming
    Ines Rudd          piano-tuner   thrifty    money
    Ivo Fenn           innkeeper     devout     love
    Jasper Whelk       fishmonger    gossipy    money
    Jemima Dimmock     gravedigger   devout     money
    Jonas Noakes       farrier       kindly     a good harvest
    Keziah Gedge       printer       gossipy    love
    Lemuel Oddie       weaver        devout     money
    Lottie Applegarth  beekeeper     kindly     health
    Mabel Quill        thatcher      anxious    a good harvest
    Maud Mudge         teacher       dreamy     health
    Milo Dimmock       clockmaker    anxious    a good harvest
    Minna Cobbold      thatcher      homebound  a homecoming
    Nell Yaxley        weaver        thrifty    love
    Noah Gedge         thatcher      gossipy    money
    Olive Blunt        shepherd      skeptical  health
    Orrin Larkin       thatcher      devout     a good harvest
    Oswald Noakes      mole-catcher  anxious    love
    Percy Kettle       bell-ringer   anxious    health
    Phoebe Rudd        eel-catcher   skeptical  money
    Quentin Tibbs      miller        gossipy    a good harvest
    Rhoda Cobbold      brewer        dreamy     love
    Rufus Gedge        eel-catcher   kindly     love
    Sadie Kettle       nurse         homebound  a good harvest
    Silas Noakes       teacher       devout     a homecoming
    Tabitha Quill      shepherd      homebound  love
    Thea Blunt         weaver        thrifty    love
    Tobias Rudd        beekeeper     skeptical  love
    Una Pargeter       piano-tuner   gossipy    a homecoming
    Ursula Hobday      mole-catcher  devout     love
    Vera Cobbold       carter        homebound  health
    Virgil Whelk       chandler      devout     a homecoming
    Wilf Varley        cobbler       kindly     health
    Winnie Blunt       organist      gossipy    money
    Yorick Kettle      weaver        gossipy    money
    Zelda Eddowes      printer       gossipy    health
    """
}

// What holds for any line.

test "a refusal says what to do" {
  var game = Game.new(1)
  expect game.play("cut 1") == "There's no sentence yet."
  expect game.play("sample|cut 7") == "Which sentence? Give a number from 1 to 6."
  expect game.play("new york") == "Type `new` by itself."
  expect game.play("help me") == "Type `help` by itself."
  expect game.play("dance") == "I don't know \"dance\". Type `help` for the commands."
  expect game.play("add i1|0") == "Give a whole number, from 1 up. How many copies? [5]"
  expect game.desk.draft.size == 6
}

test "control characters don't reach the terminal" {
  var game = Game.new(1)
  expect game.play("add charm \u{1b}[2J").ends_with("1. \u{fffd}[2J.")
}

table Word    | text: Str {
  nothing     | ""
  one         | "1"
  pair        | "2 1"
  zero        | "0"
  huge        | "9223372036854775807"
  promise     | "p1"
  testimonial | "t2"
  own_words   | "warning 3 days, and woe"
  rewording   | "1 send 9223372036854775807 copies"
  neighbor    | "Ada"
  comma       | ","
  cancel      | "cancel"
  letter      | "letter"
  sent_letter | "letter 1"
  envelope    | "envelope 1"
  variant     | "variant 1"
  two_copies  | "1 with letter 1"
  two_words   | "letter with note"
}

// Lines that the game usually accepts, so that a random game gets somewhere.
table Move    | line: Str {
  read_latest | "read"
  read_first  | "read 1"
  ask         | "who 2"
  history     | "history"
  revise      | "revise"
  look        | "draft"
  back        | "back"
  testify     | "add t3"
  add         | "add charm Send 2 copies, and be quick"
  refill      | "edit 1"
  reword      | "edit 2 Gold will come today"
  replace     | "replace days with years"
  cut         | "cut 1"
  move        | "move 2 1"
  send        | "send"
  wait        | "wait 2"
  collect     | "collect Agnes"
  compare     | "compare variant 1 with 1"
}

type Typed = move(Move) | order(Command, Word) | reply(Word) | noise(Command?, Text)

// Types a line as `respond` does, and checks what has to hold after any line.
fn Game.try_line(edit self, line: Str) {
  before = self
  var page = Page.new()
  @act(tidied(line), edit page) catch _ {
    expect page.lines.is_empty()
    @expect_same_as(before)
  }

  @desk.ask(@world.player_diary, edit page)

  posted = before.world.archive.copies
  expect @world.archive.copies.first_items(posted.size) == posted
  expect Set.of(@desk.draft.map(sentence => sentence.id)).size == @desk.draft.size
}

test "no line crashes the game, and a refused one changes nothing" (
  start: Start,
  lines: List<Typed>,
) {
  var game = game_at(start)
  for typed in lines {
    game.try_line(match typed {
      :move(usual) => "{usual.line}"
      :order(verb, word) => "{verb.name} {word.text}"
      :reply(word) => "{word.text}"
      :noise(verb, text) => "{verb?.name else ""} {text}"
    })
  }
}

test "every command is tried with every word, wherever the game stands" {
  start = game_at(each(Start.all))
  for verb in [""] + Command.all.map(verb => "{verb.name}") {
    for word in Word.all {
      var game = copy start
      game.try_line("{verb} {word.text}")
    }
  }
}
