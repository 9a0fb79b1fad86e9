// What the player calls the copies that they have, as in `envelope 2` or `letter 1`.
part of game

type Noun = letter | envelope

// The copies that go by this noun, in the order of their numbers.
fn Game.copies_called(self, noun: Noun) -> [CopyId] {
  match noun {
    :letter => @world.sent
    :envelope => @world.mailbox
  }
}

// Anything that doesn't begin with one of these nouns is taken for an envelope's number.
fn Game.copy_named(self, typed: Str, nouns: [Noun]) -> CopyId {
  (word, number) = first_word(typed)
  noun = nouns.first_where(known => word.equals_no_case_ascii(known.name))
    else return @copy_numbered(:envelope, typed)
  @copy_numbered(noun, number)
}

fn Game.copy_numbered(self, noun: Noun, typed: Str) -> CopyId {
  copies = @copies_called(noun)
  copies[refusal.position(typed, copies.size, noun.name)]
}
