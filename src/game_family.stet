// The command that shows how the player's copies descend from their letters.
part of game

fn Game.show_family(self, edit page: Page) {
  if @world.sent.is_empty() { fail Refusal { message: "There's no letter yet." } }

  held = Set.of(@world.mailbox + @variants)
  for at, tree in family.trees(@world.archive, @world.sent, held) {
    if at > 0 { page.gap() }
    for row in tree {
      label = if row.depth == 0 { @letter_label(at) } else { @copy_label(row.copy_id) }
      page.unwrapped("{"  ".repeat(row.depth)}{label}: {row.descendants.with_noun("descendant")}.")
    }
  }
}

fn Game.letter_label(self, at: Size) -> Text {
  letter = @world.archive.copies[@world.sent[at]]
  label = "Letter {at + 1}, day {letter.day}"
  parent = letter.parent else return label
  "{label}, from {@title_of(parent) else panic("only a copy with a name can be revised")}"
}

fn Game.copy_label(self, id: CopyId) -> Text {
  letter = @world.archive.copies[id]
  label = "Day {letter.day}, {@name_of(letter.copyist)}"
  if @title_of(id) is some(title) { "{label} ({title})" } else { label }
}
