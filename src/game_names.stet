// The names of the player's copies, such as `envelope 2` or `letter 1`, and the names of people.
part of game

type Noun = letter | envelope | variant

// The copies that go by this noun, in the order of their numbers.
fn Game.copies_called(self, noun: Noun) -> [CopyId] {
  match noun {
    :letter => @world.sent
    :envelope => @world.mailbox
    :variant => @variants
  }
}

// Anything that doesn't begin with one of these nouns is taken for an envelope's number.
fn Game.copy_named(self, typed: Str, nouns: [Noun]) -> CopyId {
  (word, number) = first_word(typed)
  noun = nouns.first_where(known => word.equals_no_case_ascii(known.name))
    else return @copy_numbered(:envelope, typed)
  @copy_numbered(noun, number)
}

// With no name, it's the latest envelope.
fn Game.copy_or_latest(self, typed: Str, nouns: [Noun]) -> CopyId {
  if typed.is_empty() and @world.mailbox.last() is some(latest) { return latest }
  @copy_named(typed, nouns)
}

fn Game.copy_numbered(self, noun: Noun, typed: Str) -> CopyId {
  copies = @copies_called(noun)
  copies[refusal.position(typed, copies.size, noun.name)]
}

// A copy has one name at most, since nobody lends one that the player has.
fn Game.title_of(self, id: CopyId) -> Text? {
  for noun in Noun.all {
    if @copies_called(noun).find(id) is some(at) { return "{noun.name} {at + 1}" }
  }

  none
}

fn Game.person_named(self, name: Str) -> PersonId {
  if name.is_empty() { fail Refusal { message: "Give a name. `town` lists them." } }
  @world.town.find(name) else fail Refusal { message: "Nobody in town is called \"{name}\"." }
}

fn Game.name_of(self, hand: Hand) -> Text {
  match hand {
    :player => "You"
    :townsperson(id) => @world.town.people[id].name()
  }
}
