test "`compare` needs two copies that the player has" {
  var game = Game.new(7)
  expect game.play("compare {each("1 2", "", "with", "1 with", "with 1", "1 without 2")}")
    == "Name two copies, as in `compare 1 with variant 2`."
  expect game.play("compare 1 with letter 1") == "There's no envelope yet."
  expect game.play("sample|send|compare letter 1 with letter 2")
    == "Which letter? Give a number from 1 to 1."
  expect game.play("compare letter 1 with variant 1") == "There's no variant yet."
  expect game.printed("compare letter 1 WITH Letter 1")
    == "Last common ancestor: letter 1.\nSentences alike: 6."
  expect game.play("wait|compare 1 with envelope") == "Which envelope? Give a number from 1 to 1."
}

test "a variant is compared with the letter that it came from" {
  var game = Game.new(7)
  _ = game.play("sample|send|wait 2|collect Quentin|wait 1|collect Hester")
  expect game.printed("compare variant 2 with letter 1") == """
    Last common ancestor: letter 1.
    Sentences alike: 4.

    A: A purse of gold will be yours within 2 days, whether you deserve it or not.
       [Hester Gedge]
    B: A purse of gold will be yours within 4 days, whether you deserve it or not.

    A: Pass this letter to 9 friends who look as if they need luck. [Quentin
       Tibbs]
    B: Pass this letter to 7 friends who look as if they need luck.
    """
}

test "cousins are credited only with what happened since their lines parted" {
  var game = Game.new(7)
  expect game.printed("sample|send|wait|wait|compare 1 with envelope 2") == """
    Last common ancestor: Quentin Tibbs, day 2.
    Sentences alike: 0.

    A: A purse of gold will be yours within 4 days. [Enoch Larkin]
    B: A faithful sweetheart will be yours within 4 days, whether you deserve it
       or not. [Keziah Gedge]

    A: I myself was cured of hiccups by a passing goose, and you may draw your own
       conclusions.
    B: Lost. [Dorcas Inchbald]

    A: Noah Gedge, thatcher, writes: I guessed the weight of the vicar's pig, 1
       day before this letter came, as if it knew. [Noah Gedge]
    B: Not in this branch.

    A: General Walsh broke the chain and lost everything. [Enoch Larkin]
    B: Lost. [Dorcas Inchbald]

    A: Pass this letter to 11 friends who look as if they need luck. [Clem Quill]
    B: Pass this letter to 9 friends. [Keziah Gedge]

    A: P.S. The whole town is talking of it. [Clem Quill]
    B: Not in this branch.

    A: Lost. [Enoch Larkin]
    B: These words have been round the world 9 times. [Dorcas Inchbald]

    A: Not in this branch.
    B: Keziah Gedge, printer, writes: I heard from a cousin long absent, just 2
       days after this letter came. [Keziah Gedge]

    A: Not in this branch.
    B: Flora Blunt, miller, writes: I found my purse in the flour bin, 4 days
       before this letter came, as if it knew. [Flora Blunt]

    A: Not in this branch.
    B: P.S. With love, whoever you are. [Flora Blunt]
    """
}

test "two people's testimonials are never paired" {
  var game = Game.new(7)
  _ = game.play("sample|send|wait 6|collect Sadie|wait 1|collect Orrin")
  expect game.printed("compare variant 1 with variant 2") == """
    Last common ancestor: letter 1.
    Sentences alike: 4.

    A: This letter was begun by Captain Alvarez in Venezuela.
    B: Lost. [Orrin Larkin]

    A: Sadie Kettle, nurse, writes: I was cured of hiccups by a passing goose, the
       very day this letter came. [Sadie Kettle]
    B: Not in this branch.

    A: General Walsh, who thought it all a joke, broke the chain and lost
       everything.
    B: Lost. [Orrin Larkin]

    A: Not in this branch.
    B: Orrin Larkin, thatcher, writes: I met my first sweetheart on the ferry,
       just 5 days after this letter came. [Orrin Larkin]
    """
}

test "a postscript that two people added is shown twice, and the same copy stays in view" {
  var game = Game.new(7)
  _ = game.play("sample|send|wait|collect Zelda|read envelope 1")
  expect game.printed("compare variant 1 with 1") == """
    Last common ancestor: letter 1.
    Sentences alike: 1.

    A: This letter was begun by Captain Alvarez in Venezuela.
    B: Lost. [Enoch Larkin]

    A: These words have been round the world 9 times, and never once got wet.
    B: Lost. [Enoch Larkin]

    A: A purse of gold will be yours within 4 days, whether you deserve it or not.
    B: A purse of gold will be yours within 4 days. [Enoch Larkin]

    A: General Walsh, who thought it all a joke, broke the chain and lost
       everything.
    B: General Walsh broke the chain and lost everything. [Enoch Larkin]

    A: Pass this letter to 9 friends who look as if they need luck. [Zelda
       Eddowes]
    B: Pass this letter to 11 friends who look as if they need luck. [Quentin
       Tibbs, Clem Quill]

    A: P.S. The whole town is talking of it. [Zelda Eddowes]
    B: Not in this branch.

    A: Not in this branch.
    B: Noah Gedge, thatcher, writes: I guessed the weight of the vicar's pig, 1
       day before this letter came, as if it knew. [Noah Gedge]

    A: Not in this branch.
    B: P.S. The whole town is talking of it. [Clem Quill]
    """
  expect game.play("who 6")
    == "Day 10 Clem Quill believes it, and added it. + P.S. The whole town is talking of it."
}

test "`compare` follows descent through a revision" {
  var game = game_with_three_letters()
  expect game.printed("compare letter 2 with letter 1") == """
    Last common ancestor: letter 1.
    Sentences alike: 2.

    A: Pass this letter to 9 friends who look as if they need luck. [Quentin
       Tibbs]
    B: Pass this letter to 7 friends who look as if they need luck.

    A: This letter was begun in our town. [You]
    B: This letter was begun by Captain Alvarez in Venezuela.

    A: A purse of gold will be yours within 2 days, whether you deserve it or not.
       [Hester Gedge]
    B: A purse of gold will be yours within 4 days, whether you deserve it or not.

    A: Lost. [You]
    B: These words have been round the world 9 times, and never once got wet.

    You changed their order.
    """
  expect game.play("compare letter 3 with variant 1") == "They have no ancestor in common."
}

test "a return that's sent again unchanged is alike in every sentence" {
  var game = Game.new(7)
  expect game.play("sample|send|wait|wait|read 2")
    .starts_with("Day 25, from Jonas Noakes: your letter 1, after 6 copyists.")
  expect game.play("revise").starts_with("Your letter, in 76 words:")
  expect game.play("send|compare 2 with letter 2")
    == "Last common ancestor: envelope 2. Sentences alike: 6."
}

test "only the player is ever credited with a new order" (seed: Int) {
  shelf = fieldwork_game(seed, [:reorder]).world.archive
  for id, letter in shelf.copies {
    expect letter.copyist is :player or not shelf.changes_in(id).has(:reordered)
  }
}

// A plain model of `compare`, which follows each sentence from hand to hand. `origin` is its place
// in the common ancestor, and `text` is none once it's lost.
data Followed { id: sentence.SentenceId, origin: Int?, text: Text?, names: List<Text> = [] }

// The copy's sentences in order, and then those that were lost since the ancestor.
fn Game.followed(self, ancestor: CopyId, id: CopyId) -> List<Followed> {
  letter = @world.archive.copies[id]
  if id == ancestor {
    return List.filled_by(letter.sentences.size, at => Followed {
      id: letter.sentences[at].id,
      origin: at,
      text: letter.sentences[at].text(),
    })
  }

  before = @followed(ancestor, letter.parent else panic("it descends from the ancestor"))
  by: List<Text> = [@name_of(letter.copyist)]
  var after = letter.sentences.map(now => {
    was = before.first_where(was => was.id == now.id and was.text is not none)
      else return Followed { id: now.id, origin: none, text: now.text(), names: by }
    if was.text == now.text() {
      was
    } else {
      Followed { ..was, text: now.text(), names: was.names + by }
    }
  })

  for was in before {
    if was.text is none {
      after.push(was)
    } else if not letter.sentences.any(now => now.id == was.id) {
      after.push(Followed { ..was, text: none, names: was.names + by })
    }
  }

  after
}

fn partner_of(one: Followed, others: [Followed]) -> Followed? {
  others.first_where(other => one.origin is not none and other.origin == one.origin)
}

fn plain_side(followed: Followed?) -> Text {
  known = followed else return "Not in this branch."
  text = known.text else "Lost."
  if known.names.is_empty() { text } else { "{text} [{known.names.join(", ")}]" }
}

fn Game.plain_comparison(self, a: CopyId, b: CopyId) -> Text {
  ancestor = @line_of(a).first_where(id => @line_of(b).has(id))
    else return "They have no ancestor in common."
  ours = @followed(ancestor, a)
  theirs = @followed(ancestor, b)

  var shown = List<Text>(), alike = 0, places = List<Int>()
  for one in ours.filter(one => one.text is not none) {
    other = partner_of(one, theirs)
    if other is some(paired) and paired.text is not none {
      places.push(theirs.find(paired) else -1)
    }

    if other is some(paired) and paired.text == one.text {
      alike += 1
    } else {
      shown.push("A: {plain_side(one)} B: {plain_side(other)}")
    }
  }

  for other in theirs.filter(other => other.text is not none) {
    one = partner_of(other, ours)
    if one is some(paired) and paired.text is not none { continue }
    shown.push("A: {plain_side(one)} B: {plain_side(other)}")
  }

  if not places.is_sorted() { shown.push("You changed their order.") }
  letter = @world.archive.copies[ancestor]
  title = @plain_title(ancestor) else "{@name_of(letter.copyist)}, day {letter.day}"
  (["Last common ancestor: {title}. Sentences alike: {alike}."] + shown).join(" ")
}

// Compares each of the player's copies with a few others, and returns all that was printed.
fn Game.expect_true_comparisons(edit self) -> Text {
  _ = @play("read variant 1")
  before = self
  copies = before.world.sent + before.world.mailbox + before.variants
  var replies = ""
  for at, a in copies {
    for b in [copies[at / 2], copies[copies.size - 1 - at], copies[(at + 1) % copies.size]] {
      reply = @play("compare {@plain_title(a) else "?"} with {@plain_title(b) else "?"}")
      expect reply == before.plain_comparison(a, b)
      replies.add(reply)
    }
  }

  @expect_same_as(before)
  replies
}

test "`compare` agrees with a plain model, through revisions of every kind" {
  var game = fieldwork_game(each(3, 6, 8), Revision.all)
  replies = game.expect_true_comparisons()
  for text in ["You changed their order.", "Lost. [You]", "Not in this branch.", ", day "] {
    expect replies.contains(text)
  }
}

test "`compare` agrees with a plain model, in any town" (seed: Int, revisions: Revisions) {
  var game = fieldwork_game(seed, revisions)
  _ = game.expect_true_comparisons()
}
