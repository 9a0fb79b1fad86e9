// The command that borrows a townsperson's copy, as a variant.
part of game

fn Game.collect_variant(edit self, typed: Str, edit page: Page) {
  // The next variant is the very copy that this person posted last, and it's put in view.
  claim if succeeds {
    @world.town.find(typed) is some(person)
      and @copy_in_view is some(lent)
      and is_last_copy_by(:townsperson(person), lent, @world.archive.copies)
      and @variants == old @variants + [lent]
  }

  // It's one that the player doesn't have, and the only one today.
  claim if succeeds and @copy_in_view is some(lent) {
    not (old @variants).has(lent) and not @world.mailbox.has(lent)
  }

  claim if succeeds {
    old @collected_on != @world.day and @collected_on == @world.day
  }

  lender = @person_named(typed)
  name = @world.town.people[lender].name()
  id = @world.lives[lender].last_copy
    else fail Refusal { message: "{name} hasn't copied a letter." }
  if @title_of(id) is some(title) {
    fail Refusal { message: "You have that copy already, as {title}." }
  }

  if @collected_on == @world.day {
    fail Refusal { message: "You've collected one today. Try `wait 1`." }
  }

  @variants.push(id)
  @collected_on = @world.day
  page.say("{name} lends you variant {@variants.size}.")
  @show_copy(id, edit page)
}

spec fn is_last_copy_by(hand: Hand, id: CopyId, copies: [archive.Letter]) -> Bool {
  id < copies.size
    and copies[id].copyist == hand
    and every later in id + 1..copies.size { copies[later].copyist != hand }
}
