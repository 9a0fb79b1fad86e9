// The notebook as the player sees it: what's new in it, and all that it holds.
part of game

fn Game.update_notebook(edit self, id: CopyId, edit page: Page) {
  found = @notebook.file_specimens(@world.archive, id).map(term => term.label())
  if found.is_empty() { return }
  page.say("New in your `notebook`: {listed(found)}. That makes {@notebook.progress()}.")
  if @notebook.is_complete() {
    page.say("""
      Your collection is complete! The Folklore Society elects you a Fellow, and asks you to send
      copies of the announcement to five friends.
      """)
  }
}

fn Game.show_notebook(self, edit page: Page) {
  page.say("You've collected {@notebook.progress()} ways that a letter changes.")
  for term in notebook.Term.all {
    if @notebook.specimens.get(term) is some(notebook.Specimen { credit, motive }) {
      page.say("{term.label().upper_ascii()}: {@name_of(credit.copyist)} {motive.deed}.")
      show_change(credit.change, edit page)
    } else {
      page.say("(Not found yet. {term.hint})")
    }
  }
}
