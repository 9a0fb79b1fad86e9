// The commands that ask who changed what. They're about the copy in view, or else the draft.
part of game

fn Game.who(self, typed: Str, edit page: Page) {
  letter = if @copy_in_view is some(id) { @world.archive.sentences_of(id) } else { @desk.draft }
  subject = letter[refusal.position(typed, letter.size, "sentence")].id
  @tell_changes(edit page, change => change.subject() == subject)
}

fn Game.history(self, edit page: Page) {
  id = @last_posted() else fail Refusal { message: "This letter has no history until you send it." }
  hands = @world.archive.ancestry(id).map(at => @name_of(@world.archive.copies[at].copyist))
  page.say("It passed through these hands: {hands.reversed().join(" > ")}.")

  // An original's sentences are left out, since they aren't differences from anything.
  @tell_changes(edit page, change => not (change is :added(added) and added.id.generation == 0))
}

// The letter in view, or for the draft, the copy that it started from.
fn Game.last_posted(self) -> CopyId? { @copy_in_view else @desk.parent }

fn Game.tell_changes(self, edit page: Page, is_wanted: fn(Change) -> Bool) {
  if @last_posted() is some(id) {
    for credit in @world.archive.credits(id) {
      if not is_wanted(credit.change) { continue }
      deed = @world.archive.motive(credit)?.deed else plain_deed(credit.change)
      day = @world.archive.copies[credit.copy_id].day
      page.dated(day, "{@name_of(credit.copyist)} {deed}.")
      show_change(credit.change, edit page)
    }
  }

  if @copy_in_view is none {
    for change in @desk.unsent_changes() {
      if not is_wanted(change) { continue }
      page.item("Unsent  ", "You {plain_deed(change)}.")
      show_change(change, edit page)
    }
  }
}

fn plain_deed(change: Change) -> Str {
  match change {
    :added(_) => "wrote it"
    :reworded(_, _) => "reworded it"
    :dropped(_) => "cut it"
    :reordered => "put the sentences in a new order"
  }
}

fn show_change(change: Change, edit page: Page) {
  if change is :reworded(before, _) | :dropped(before) { page.item("        - ", before.text()) }
  if change is :reworded(_, after) | :added(after) { page.item("        + ", after.text()) }
}
