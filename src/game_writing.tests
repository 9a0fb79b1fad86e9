import ./sentence { Sentence }

test "`forms` lists every form, or those of one kind" {
  var game = Game.new(7)
  expect game.printed("forms") == """
    ORIGINS
      o1  This letter was begun by <name> in <place>.
      o2  These words have been round the world <so many times>, and never once
          got wet.
      o3  This letter fell from heaven on <place> <so many years> ago, narrowly
          missing a bishop.
    PROMISES
      p1  <boon> will be yours within <so many days>, whether you deserve it or
          not.
      p2  Keep the chain whole and you shall have <boon> and <boon>, though not in
          that order.
      p3  A stranger from <place>, wearing an unusual hat, will bring you <boon>.
      p4  <name> will bless your house with <boon>, and ask nothing for it.
    TESTIMONIALS
      t1  I myself <luck>, and you may draw your own conclusions.
      t2  I write from <place> to swear that I <luck>.
      t3  Laugh if you like, but I <luck>.
    WARNINGS
      w1  <name>, who thought it all a joke, broke the chain and <doom>.
      w2  A clerk in <place> left this letter in a drawer for <so many days> and
          <doom>.
      w3  Beware the fate of <name>, who lined a birdcage with this letter and
          <doom>.
    INSTRUCTIONS
      i1  Send <so many copies> within <so many days>, in your best handwriting.
      i2  Pass this letter to <so many friends> who look as if they need luck.
      i3  Make <so many copies> before midnight, and do not change a single word.
    CHARMS
      c1  Turn round <so many times> and bow toward <place>.
      c2  Say a prayer for <name>, who licked the first stamp.
    Add one by its code, as in `add p1`.
    """
  expect game.printed("forms Warnings") == """
    WARNINGS
      w1  <name>, who thought it all a joke, broke the chain and <doom>.
      w2  A clerk in <place> left this letter in a drawer for <so many days> and
          <doom>.
      w3  Beware the fate of <name>, who lined a birdcage with this letter and
          <doom>.
    Add one by its code, as in `add p1`.
    """
  expect game.play("forms spells")
    == "The kinds are: origin, promise, testimonial, warning, instruction, charm."
}

test "a letter is assembled from forms and own words" {
  var game = Game.new(1)
  expect game.play("add o1|Aunt Jo") == "What place? [Venezuela]"
  expect game.play("|ADD warning  beware of geese|add i1|cancel|move 2 1")
    == "Your letter, in 12 words: 1. Beware of geese. 2. This letter was begun by Aunt Jo in Venezuela."
  expect game.play("cut 1|edit 1||Hull")
    == "Your letter, in 9 words: 1. This letter was begun by Aunt Jo in Hull."
}

test "a blank for a number is asked for again until it gets one" {
  var game = Game.new(7)
  expect game.printed("add i1") == """
    Fill in each blank. An empty line takes the [suggestion], and `cancel` stops.
    How many copies? [5]
    """
  expect game.printed("0") == """
    Give a whole number, from 1 up.
    How many copies? [5]
    """
  expect game.printed("99999999999999999999") == """
    Nobody can count that high.
    How many copies? [5]
    """
}

test "an answer's full stop doesn't land in mid-sentence" {
  var game = Game.new(7)
  expect game.play("add p1|Gold.||add o1|Dr. Smith.|Washington D.C.|add p3|Far away...|")
    == [
      "Your letter, in 40 words:",
      "1. Gold will be yours within 4 days, whether you deserve it or not.",
      "2. This letter was begun by Dr. Smith in Washington D.C.",
      "3. A stranger from Far away..., wearing an unusual hat, will bring you news of an absent friend.",
    ].join(" ")
}

test "own words aren't given a second closing mark" {
  var game = Game.new(1)
  expect game.play("add origin Dear friend,|add warning She said “Beware.”|add charm (Or else!)")
    == "Your letter, in 7 words: 1. Dear friend, 2. She said “Beware.” 3. (Or else!)"
}

test "all that can be cut from own words is the part from their only comma, after a joining word" {
  joints = [", and ", ", but ", ", for ", ", as ", ", which ", ", though "]
  links = joints[..] + [", ", ",", ", ask ", ", And ", " and ", "; "]
  start = game_at(:writing)
  command = each("add warning", "edit 1")
  for first in links {
    for second in links {
      var game = copy start
      _ = game.play("{command} Gold{first}2 days{second}love")
      typed = game.desk.draft.first_where(sentence => sentence.text().starts_with("Gold"))
        else panic("it's in the draft")

      expect Sentence { ..typed, phrases: typed.gist() }.text()
        == if joints.has(first) and not second.has(',') {
          "Gold."
        } else if joints.has(second) and not first.has(',') {
          "Gold{first}2 days."
        } else {
          typed.text()
        }
    }
  }
}

test "a copyist doesn't cut own words with several commas down to a fragment" {
  promise = "Gold, love, and health will be yours today, I swear by heaven"
  var game = Game.new(19)
  _ = game.play("add promise {promise}|add instruction Send 5 copies")
  expect game.play("send Ada|wait 9|collect Ada").contains("1. {promise}. 2. Send 5 copies.")

  // This Ada has no patience for it, so it goes whole.
  warning = "If you break the chain, as Walsh did, you will be ruined"
  game = Game.new(0)
  expect game.play("sample|add warning {warning}|send Ada|wait 9|collect Ada|history")
    .ends_with("Ada Hobday found it dull, and skipped it. - {warning}.")
}

test "a testimonial is picked from the player's diary, and can't be typed" {
  var game = Game.new(7)
  expect game.printed("add t1") == """
    Fill in each blank. An empty line takes the [suggestion], and `cancel` stops.
       1. I heard from a cousin long absent.
       2. I fell off a ladder and got up in perfect health.
       3. I was cured of hiccups by a passing goose.
    Which stroke of your own luck? [3]
    """
  expect game.printed("9") == """
    Which one? Give a number from 1 to 3.
       1. I heard from a cousin long absent.
       2. I fell off a ladder and got up in perfect health.
       3. I was cured of hiccups by a passing goose.
    Which stroke of your own luck? [3]
    """
  expect game.printed("2") == """
    Your letter, in 19 words:
       1. I myself fell off a ladder and got up in perfect health, and you may
          draw your own conclusions.
    """
  expect game.play("edit 1")
    == "That's how it happened. You can cut a testimonial, but not reword it."
  expect game.play("add testimonial I won a million")
    == "You can only testify to luck that you've had. Try `add t1`."
}

test "new luck ends a wait, and is the suggestion for a testimonial" {
  var game = Game.new(7)
  expect game.printed("wait") == """
    Day 28  Luck! You write in your diary: "I was repaid a debt from my
            schooldays."
    """
  expect game.printed("add t3") == """
    Fill in each blank. An empty line takes the [suggestion], and `cancel` stops.
       1. I heard from a cousin long absent.
       2. I fell off a ladder and got up in perfect health.
       3. I was cured of hiccups by a passing goose.
       4. I was repaid a debt from my schooldays.
    Which stroke of your own luck? [4]
    """
  expect game.printed("") == """
    Your letter, in 13 words:
       1. Laugh if you like, but I was repaid a debt from my schooldays.
    """
  expect game.play("wait 1") == "Day 29 Nothing for you today."
}

test "a testimonial that comes back can be cut, but not reworded or filled in again" {
  var game = Game.new(1)
  _ = game.play("sample|send")
  game.wait_for_mail()
  _ = game.play("revise")

  draft = game.desk.draft
  at = draft.find_where(sentence => sentence.kind is :testimonial) else panic("it has one")
  expect game.play("edit {at + 1} {each("", "I won a million")}")
    == "That's how it happened. You can cut a testimonial, but not reword it."
  expect game.desk.draft == draft
  _ = game.play("cut {at + 1}")
  expect game.desk.unsent_changes() == [Change.dropped(draft[at])]
}
