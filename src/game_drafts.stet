// The commands that take up another draft, and what becomes of the one that it replaces.
part of game

// What a command that isn't refused does to the draft, and to the one that's aside.
spec fn follows_the_rule_for_drafts(verb: Command, before: Game, after: Game) -> Bool {
  left = before.desk
  match verb {
    // The new draft is untouched. The one that's left is put aside whole, unless it's blank, or is
    // untouched and would take the place of one that isn't.
    :new | :sample | :revise => {
      is_let_go = left.draft.is_empty()
        or (left.is_untouched() and before.aside is some(work) and not work.is_untouched())
      after.desk.began_as == wording(after.desk.draft)
        and identical(after.aside, if is_let_go { before.aside } else { some(left) })
    }
    // The two change places, untouched or not, though a blank page is still let go.
    :back => identical(some(after.desk), before.aside)
      and identical(after.aside, if left.draft.is_empty() { none } else { some(left) })
      and after.copy_in_view is none
    // A draft that has just been sent is untouched again.
    :send =>
      after.desk.began_as == wording(after.desk.draft) and identical(after.aside, before.aside)
    else => after.desk.began_as == left.began_as and identical(after.aside, before.aside)
  }
}

// Shows a new draft. There's room aside for the one that it replaces or the one there, not both.
fn Game.start_draft(edit self, take desk: Desk, edit page: Page) {
  proved require not @desk.is_asking()
  proved require desk.is_set_from(@world.archive.copies) and desk.is_true_to(@world.player_diary)

  replaced = replace(edit @desk, desk)
  would_lose_work = replaced.is_untouched() and @aside is some(aside) and not aside.is_untouched()
  if not replaced.draft.is_empty() and not would_lose_work { @aside = replaced }
  @show_draft(edit page)
}

// Swaps the draft with the one that's aside, so no work can be lost.
fn Game.go_back(edit self, edit page: Page) {
  proved require not @desk.is_asking()

  desk = @aside.take() else fail Refusal { message: "No draft has been put aside." }
  replaced = replace(edit @desk, desk)
  if not replaced.draft.is_empty() { @aside = replaced }
  @show_draft(edit page)
}

fn Game.start_blank(edit self, edit page: Page) {
  proved require not @desk.is_asking()

  @start_draft(Desk.new(@world.archive, none), edit page)
}

fn Game.start_sample(edit self, edit page: Page) {
  proved require not @desk.is_asking()

  claim if fails { identical(self, old self) }

  var desk = Desk.new(@world.archive, none)
  for code in ["o1", "o2", "p1", "t1", "w1", "i2"] {
    desk.add_form(forms.find(code) else panic("the sample's forms are in the catalog"))
    while desk.is_asking() { desk.answer("", @world.player_diary) }
  }

  desk.mark_untouched()
  @start_draft(desk, edit page)
  page.say("You can `add`, `edit`, `cut` or `move` sentences, and then `send` it.")
}

fn Game.revise(edit self, typed: Str, edit page: Page) {
  proved require not @desk.is_asking()

  // `letter N` is the player's letter N, as it was sent, and the revision descends from it.
  claim if first_word(typed).0.equals_no_case_ascii("letter") {
    if first_word(typed).1.to_int() is some(number) and 1 <= number <= @world.sent.size {
      succeeds
        and @desk.parent == @world.sent[number - 1]
        and @desk.draft == @world.archive.copies[@world.sent[number - 1]].sentences
    } else {
      fails
    }
  }

  @start_draft(Desk.new(@world.archive, @copy_to_revise(typed)), edit page)
  @warn_of_weariness(edit page)
}

fn Game.copy_to_revise(self, typed: Str) -> CopyId {
  if typed.is_empty() and @copy_in_view is some(open) { return open }
  @copy_or_latest(typed, Noun.all)
}
