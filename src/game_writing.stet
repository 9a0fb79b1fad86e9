// The commands that show the draft, and add, reword, cut or move one of its sentences.
part of game

fn Game.show_draft(edit self, edit page: Page) {
  @copy_in_view = none
  if @desk.draft.is_empty() {
    page.say("Your page is blank. Type `forms` to see what you can add.")
    return
  }

  texts = wording(@desk.draft)
  page.say("Your letter, in {texts.sum(text => word_count(text)).with_noun("word")}:")
  for at, text in texts { page.numbered(at, text) }
}

fn list_forms(typed: Str, edit page: Page) {
  kinds = Kind.all.filter(kind => typed.is_empty() or kind_named(typed) == kind)
  if kinds.is_empty() {
    fail Refusal { message: "The kinds are: {Kind.all.map(kind => kind.name).join(", ")}." }
  }

  for kind in kinds {
    page.say("{kind.name.upper_ascii()}S")
    for form in forms.catalog {
      if form.kind == kind { page.item("  {form.code}  ", form.outline()) }
    }
  }

  page.say("Add one by its code, as in `add p1`.")
}

fn kind_named(typed: Str) -> Kind? { Kind.from_name(typed.lower_ascii().trim_suffix("s")) }

fn Game.add(edit self, typed: Str, edit page: Page) {
  proved require not @desk.is_asking()

  claim if fails { identical(self, old self) }

  (word, text) = first_word(typed)
  if text.is_empty() and forms.find(word) is some(form) {
    @desk.add_form(form)
  } else if not text.is_empty() and kind_named(word) is some(kind) {
    @desk.add_own(kind, text)
  } else {
    fail Refusal {
      message: "Add a form, as in `add p1`, or a kind and your own words, as in `add warning Beware of geese`.",
    }
  }

  @show_progress(edit page)
}

fn Game.reword(edit self, typed: Str, edit page: Page) {
  claim if fails { identical(self, old self) }

  (number, text) = first_word(typed)
  @desk.reword(@draft_position(number), text)
  @show_progress(edit page)
}

fn Game.show_progress(edit self, edit page: Page) {
  if @desk.is_asking() {
    page.say("Fill in each blank. An empty line takes the [suggestion], and `cancel` stops.")
  } else {
    @show_draft(edit page)
  }
}

fn Game.answer(edit self, typed: Str, edit page: Page) {
  if typed.equals_no_case_ascii("cancel") {
    @desk.cancel()
  } else {
    @desk.answer(typed, @world.player_diary)
  }

  if not @desk.is_asking() { @show_draft(edit page) }
}

fn Game.cut(edit self, typed: Str, edit page: Page) {
  proved require not @desk.is_asking()

  @desk.cut(@draft_position(typed))
  @show_draft(edit page)
}

fn Game.move(edit self, typed: Str, edit page: Page) {
  proved require not @desk.is_asking()

  (from, to) = first_word(typed)
  if to.is_empty() {
    fail Refusal { message: "Give two numbers, as in `move 3 1`." }
  }

  @desk.move(@draft_position(from), @draft_position(to.trim_prefix("to ")))
  @show_draft(edit page)
}

fn Game.draft_position(self, typed: Str) -> Size {
  refusal.position(typed, @desk.draft.size, "sentence")
}
