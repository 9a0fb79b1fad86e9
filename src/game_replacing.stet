// The command that changes a word throughout the draft.
part of game

fn Game.replace_word(edit self, typed: Str, edit page: Page) {
  proved require not @desk.is_asking()

  claim if fails { identical(self, old self) }

  wanted = replacement.parse(typed)
    else fail Refusal { message: "Give two words, as in `replace gold with love`." }
  count = @desk.replace_word(wanted)
  page.say("Reworded {count.with_noun("sentence")}.")
  @show_draft(edit page)
}
