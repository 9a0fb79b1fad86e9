// The rules that the world is proved to keep. They spell their numbers out, so that a change to one
// of the code's constants can't pass unnoticed.
part of world

// Nobody makes two copies less than 21 days apart.
spec fn copyists_rest(copies: [Letter]) -> Bool {
  every later in 0..copies.size {
    every earlier in 0..later {
      if copies[later].copyist is :townsperson(_)
          and copies[later].copyist == copies[earlier].copyist {
        copies[later].day - copies[earlier].day >= 21
      }
    }
  }
}

spec fn has_copied_lately(id: PersonId, copies: [Letter], today: Int) -> Bool {
  any letter in copies {
    letter.copyist == :townsperson(id) and today - letter.day < 21
  }
}

// Each person's `last_copy` is their own, and none of their others is later.
spec fn knows_last_copies(lives: [Life], copies: [Letter]) -> Bool {
  (every at, life in lives {
    if life.last_copy is some(last) {
      last < copies.size and copies[last].copyist is :townsperson(id) and Int(id) == at
    }
  })
    and every copy_id, letter in copies {
      if letter.copyist is :townsperson(id) {
        Int(id) < lives.size
          and lives[Int(id)].last_copy is some(last)
          and copy_id <= last < copies.size
          and letter.day <= copies[last].day
      }
    }
}
