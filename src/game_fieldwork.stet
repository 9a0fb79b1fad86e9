// The commands that gather copies from around town, and show how they're related.
part of game

fn Game.collect_variant(edit self, typed: Str, edit page: Page) {
  // The next variant is the very copy that this person posted last, and it's put in view.
  claim if succeeds {
    @world.town.find(typed) is some(person)
      and @copy_in_view is some(lent)
      and is_last_copy_by(:townsperson(person), lent, @world.archive.copies)
      and @variants == old @variants + [lent]
  }

  // It's one that the player doesn't have, and the only one today.
  claim if succeeds and @copy_in_view is some(lent) {
    not (old @variants).has(lent) and not @world.mailbox.has(lent)
  }

  claim if succeeds {
    old @collected_on != @world.day and @collected_on == @world.day
  }

  lender = @person_named(typed)
  name = @world.town.people[lender].name()
  id = @world.lives[lender].last_copy
    else fail Refusal { message: "{name} hasn't copied a letter." }
  if @title_of(id) is some(title) {
    fail Refusal { message: "You have that copy already, as {title}." }
  }

  if @collected_on == @world.day {
    fail Refusal { message: "You've collected one today. Try `wait 1`." }
  }

  @variants.push(id)
  @collected_on = @world.day
  page.say("{name} lends you variant {@variants.size}.")
  @show_copy(id, edit page)
}

spec fn is_last_copy_by(hand: Hand, id: CopyId, copies: [archive.Letter]) -> Bool {
  id < copies.size
    and copies[id].copyist == hand
    and every later in id + 1..copies.size { copies[later].copyist != hand }
}

fn Game.show_family(self, edit page: Page) {
  if @world.sent.is_empty() { fail Refusal { message: "There's no letter yet." } }

  held = Set.of(@world.mailbox + @variants)
  for at, tree in family.trees(@world.archive, @world.sent, held) {
    if at > 0 { page.gap() }
    for row in tree {
      label = if row.depth == 0 { @letter_label(at) } else { @copy_label(row.copy_id) }
      page.unwrapped("{"  ".repeat(row.depth)}{label}: {row.descendants.with_noun("descendant")}.")
    }
  }
}

fn Game.letter_label(self, at: Size) -> Text {
  letter = @world.archive.copies[@world.sent[at]]
  label = "Letter {at + 1}, day {letter.day}"
  parent = letter.parent else return label
  "{label}, from {@title_of(parent) else panic("only a copy with a name can be revised")}"
}

fn Game.copy_label(self, id: CopyId) -> Text {
  letter = @world.archive.copies[id]
  label = "Day {letter.day}, {@name_of(letter.copyist)}"
  if @title_of(id) is some(title) { "{label} ({title})" } else { label }
}

fn Game.compare(self, typed: Str, edit page: Page) {
  names = typed.lower_ascii()
  (a, some(b)) = names.cut_text(" with ")
    else fail Refusal { message: "Name two copies, as in `compare 1 with variant 2`." }
  found = comparison.compare(@world.archive, @copy_named(a, Noun.all), @copy_named(b, Noun.all))
    else fail Refusal { message: "They have no ancestor in common." }

  ancestor = @world.archive.copies[found.ancestor]
  title = @title_of(found.ancestor) else "{@name_of(ancestor.copyist)}, day {ancestor.day}"
  page.say("Last common ancestor: {title}.")
  page.say("Sentences alike: {found.alike}.")
  for difference in found.differences {
    page.gap()
    page.item("A: ", @side_text(difference.a))
    page.item("B: ", @side_text(difference.b))
  }

  // Townspeople never move a sentence.
  if found.is_reordered {
    page.gap()
    page.say("You changed their order.")
  }
}

fn Game.side_text(self, side: Side) -> Text {
  text = match side.fate {
    :written(sentence) => sentence.text()
    :lost => "Lost."
    :not_in_branch => "Not in this branch."
  }

  if side.hands.is_empty() { return text }
  "{text} [{side.hands.map(hand => @name_of(hand)).join(", ")}]"
}
