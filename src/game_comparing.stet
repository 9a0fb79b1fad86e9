// The command that shows how two copies differ.
part of game

fn Game.compare(self, typed: Str, edit page: Page) {
  names = typed.lower_ascii()
  (a, some(b)) = names.cut_text(" with ")
    else fail Refusal { message: "Name two copies, as in `compare 1 with variant 2`." }
  found = comparison.compare(@world.archive, @copy_named(a, Noun.all), @copy_named(b, Noun.all))
    else fail Refusal { message: "They have no ancestor in common." }

  ancestor = @world.archive.copies[found.ancestor]
  title = @title_of(found.ancestor) else "{@name_of(ancestor.copyist)}, day {ancestor.day}"
  page.say("Last common ancestor: {title}.")
  page.say("Sentences alike: {found.alike}.")
  for difference in found.differences {
    page.gap()
    page.item("A: ", @side_text(difference.a))
    page.item("B: ", @side_text(difference.b))
  }

  // Townspeople never move a sentence.
  if found.is_reordered {
    page.gap()
    page.say("You changed their order.")
  }
}

fn Game.side_text(self, side: Side) -> Text {
  text = match side.fate {
    :written(sentence) => sentence.text()
    :lost => "Lost."
    :not_in_branch => "Not in this branch."
  }

  if side.hands.is_empty() { return text }
  "{text} [{side.hands.map(hand => @name_of(hand)).join(", ")}]"
}
