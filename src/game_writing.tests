import ./sentence { Sentence }

test "a letter is assembled from forms and own words" {
  var game = Game.new(1)
  expect game.play("add o1|Aunt Jo") == "What place? [Venezuela]"
  expect game.play("|ADD warning  beware of geese|add i1|cancel|move 2 1")
    == "Your letter, in 12 words: 1. Beware of geese. 2. This letter was begun by Aunt Jo in Venezuela."
  expect game.play("cut 1|edit 1||Hull")
    == "Your letter, in 9 words: 1. This letter was begun by Aunt Jo in Hull."
}

test "an answer's full stop doesn't land in mid-sentence" {
  var game = Game.new(7)
  expect game.play("add p1|Gold.||add o1|Dr. Smith.|Washington D.C.|add p3|Far away...|")
    == [
      "Your letter, in 40 words:",
      "1. Gold will be yours within 4 days, whether you deserve it or not.",
      "2. This letter was begun by Dr. Smith in Washington D.C.",
      "3. A stranger from Far away..., wearing an unusual hat, will bring you news of an absent friend.",
    ].join(" ")
}

test "own words aren't given a second closing mark" {
  var game = Game.new(1)
  expect game.play("add origin Dear friend,|add warning She said “Beware.”|add charm (Or else!)")
    == "Your letter, in 7 words: 1. Dear friend, 2. She said “Beware.” 3. (Or else!)"
}

test "all that can be cut from own words is the part from their only comma, after a joining word" {
  joints = [", and ", ", but ", ", for ", ", as ", ", which ", ", though "]
  links = joints[..] + [", ", ",", ", ask ", ", And ", " and ", "; "]
  start = game_at(:writing)
  command = each("add warning", "edit 1")
  for first in links {
    for second in links {
      var game = copy start
      _ = game.play("{command} Gold{first}2 days{second}love")
      typed = game.desk.draft.first_where(sentence => sentence.text().starts_with("Gold"))
        else panic("it's in the draft")

      expect Sentence { ..typed, phrases: typed.gist() }.text()
        == if joints.has(first) and not second.has(',') {
          "Gold."
        } else if joints.has(second) and not first.has(',') {
          "Gold{first}2 days."
        } else {
          typed.text()
        }
    }
  }
}

test "a copyist doesn't cut own words with several commas down to a fragment" {
  promise = "Gold, love, and health will be yours today, I swear by heaven"
  var game = Game.new(19)
  _ = game.play("add promise {promise}|add instruction Send 5 copies")
  expect game.play("send Ada|wait 9|collect Ada").contains("1. {promise}. 2. Send 5 copies.")

  // This Ada has no patience for it, so it goes whole.
  warning = "If you break the chain, as Walsh did, you will be ruined"
  game = Game.new(0)
  expect game.play("sample|add warning {warning}|send Ada|wait 9|collect Ada|history")
    .ends_with("Ada Hobday found it dull, and skipped it. - {warning}.")
}

test "a testimonial that comes back can be cut, but not reworded or filled in again" {
  var game = Game.new(1)
  _ = game.play("sample|send")
  game.wait_for_mail()
  _ = game.play("revise")

  draft = game.desk.draft
  at = draft.find_where(sentence => sentence.kind is :testimonial) else panic("it has one")
  expect game.play("edit {at + 1} {each("", "I won a million")}")
    == "That's how it happened. You can cut a testimonial, but not reword it."
  expect game.desk.draft == draft
  _ = game.play("cut {at + 1}")
  expect game.desk.unsent_changes() == [Change.dropped(draft[at])]
}
