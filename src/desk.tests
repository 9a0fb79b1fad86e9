import ./samples { archive_of, catching_letter }
import ./sentence { wording }

const my_luck: List<Luck> = [Luck { day: 0, event: "won a ham" }, Luck { day: 0, event: "slept" }]

fn desk_with(code: Str, answers: [Str]) -> Desk {
  var desk = Desk.new(Archive.new(), none)
  desk.add_form(forms.find(code) else panic("no such form"))
  for typed in answers { desk.answer(typed, my_luck) }
  desk
}

test "a sentence joins the draft when its last blank is filled" {
  var desk = desk_with("p1", ["a pony"]), page = Page.new()
  desk.ask(my_luck, edit page)
  expect page.lines == ["How many days? [4]"] and desk.draft.is_empty()
  expect desk.answer(each("0", "-1", "soon", "99999999999999999999"), my_luck) fails Refusal { .. }
  desk.answer("", my_luck)
  expect wording(desk.draft)
    == ["A pony will be yours within 4 days, whether you deserve it or not."]
  expect not desk.is_asking()
}

test "the player can testify only to their own luck" {
  expect wording(desk_with("t3", ["1"]).draft) == ["Laugh if you like, but I won a ham."]
  expect desk_with("t3", [each("3", "won a million")]) fails Refusal { .. }

  var desk = desk_with("t3", [""])
  expect desk.add_own(:testimonial, "I won a million") fails Refusal { .. }
  expect desk.reword(0, "I won a million") fails Refusal { .. }
  expect wording(desk.draft) == ["Laugh if you like, but I slept."]
}

test "sentences keep their ids as they're moved and reworded, and no id is used again" {
  var desk = Desk.new(Archive.new(), none)
  for text in ["a", "b", "c"] { desk.add_own(:charm, text) }
  desk.cut(2)
  desk.add_own(:charm, "d")
  desk.move(2, 0)
  desk.reword(1, "e")
  expect desk.draft.map(sentence => "{sentence.id.serial} {sentence.text()}")
    == ["3 D.", "0 E.", "1 B."]
}

test "typing the parent's words back in is no change" {
  var desk = Desk.new(archive_of([(none, :player, catching_letter())]), 0)
  desk.reword(0, "something else")
  desk.reword(0, catching_letter()[0].text())
  expect desk.draft == catching_letter()
}

// The endings that an answer can have, and what its blank should hold.
const endings: List<(Text, Text)> = [
  ("Gold", "Gold"),
  ("Gold.", "Gold"),
  ("X.", "X"),
  ("Jr.", "Jr"),
  ("café.", "café"),
  ("cafe\u{301}.", "cafe\u{301}"),
  ("सोना.", "सोना"),
  ("2nd.", "2nd"),
  ("D.C.", "D.C."),
  ("St.-Malo.", "St.-Malo."),
  ("away..", "away.."),
  ("away...", "away..."),
  ("10.", "10."),
  ("1\u{fe0f}\u{20e3}.", "1\u{fe0f}\u{20e3}."),
  ("(gold).", "(gold)."),
  ("\"Gold.\"", "\"Gold.\""),
  ("Gold!", "Gold!"),
  (".", "."),
]

test "any blank for words loses an answer's final full stop, if it's a word's only one after a letter" {
  form = each(forms.catalog)
  for (ending, kept) in endings {
    for start in ["", "old ", "Dr. "] {
      var desk = desk_with(form.code, [])
      for blank in form.phrases.filter(is_blank) {
        desk.answer(
          if blank is :detail(:luck, _) | :amount(_, _) { "" } else { start + ending },
          my_luck,
        )
      }

      for phrase in desk.draft[0].phrases {
        if phrase is :detail(topic, text) and topic is not :luck { expect text == start + kept }
      }
    }
  }
}
