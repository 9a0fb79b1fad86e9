// The commands that gather copies from around town, and show how they're related.
part of game

fn Game.collect(edit self, typed: Str, edit page: Page) {
  lender = @person_named(typed)
  name = @world.town.people[lender].name()
  id = @world.lives[lender].last_copy
    else fail Refusal { message: "{name} hasn't copied a letter." }
  if @title_of(id) is some(title) {
    fail Refusal { message: "You have that copy already, as {title}." }
  }

  if @collected_on == @world.day {
    fail Refusal { message: "You've collected one today. Try `wait 1`." }
  }

  @variants.push(id)
  @collected_on = @world.day
  page.say("{name} lends you variant {@variants.size}.")
  @show_copy(id, edit page)
}
