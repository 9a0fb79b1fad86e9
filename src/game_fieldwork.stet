// The commands that gather copies from around town, and show how they're related.
part of game

fn Game.collect(edit self, typed: Str, edit page: Page) {
  lender = @person_named(typed)
  name = @world.town.people[lender].name()
  id = @world.lives[lender].last_copy
    else fail Refusal { message: "{name} hasn't copied a letter." }
  if @title_of(id) is some(title) {
    fail Refusal { message: "You have that copy already, as {title}." }
  }

  if @collected_on == @world.day {
    fail Refusal { message: "You've collected one today. Try `wait 1`." }
  }

  @variants.push(id)
  @collected_on = @world.day
  page.say("{name} lends you variant {@variants.size}.")
  @show_copy(id, edit page)
}

fn Game.show_family(self, edit page: Page) {
  if @world.sent.is_empty() { fail Refusal { message: "There's no letter yet." } }

  held = Set.of(@world.mailbox + @variants)
  for at, tree in family.trees(@world.archive, @world.sent, held) {
    if at > 0 { page.gap() }
    for row in tree {
      label = if row.depth == 0 { @letter_label(at) } else { @copy_label(row.copy_id) }
      page.unwrapped("{"  ".repeat(row.depth)}{label}: {row.descendants.with_noun("descendant")}.")
    }
  }
}

fn Game.letter_label(self, at: Size) -> Text {
  letter = @world.archive.copies[@world.sent[at]]
  label = "Letter {at + 1}, day {letter.day}"
  parent = letter.parent else return label
  "{label}, from {@title_of(parent) else panic("only a copy with a name can be revised")}"
}

fn Game.copy_label(self, id: CopyId) -> Text {
  letter = @world.archive.copies[id]
  label = "Day {letter.day}, {@name_of(letter.copyist)}"
  if @title_of(id) is some(title) { "{label} ({title})" } else { label }
}
