// The rules that the world is proved to keep. They spell their numbers out, so that a change to one
// of the code's constants can't pass unnoticed.
part of world

// The verdict is this person's, on the plain text of the copy that they read.
spec fn is_verdict_on_own_copy(seen: Reading, people: [Person], copies: [Letter]) -> Bool {
  Int(seen.reader) < people.size and seen.copy_id < copies.size and any reader: Reader {
    reader.person == people[Int(seen.reader)]
      and reading.judge(reader, wording(copies[seen.copy_id].sentences)) == seen.verdict
  }
}

// A townsperson who is named on a copy read its parent that day, and chose to pass it on.
spec fn is_made_by_its_reader(letter: Letter, readings: [Reading]) -> Bool {
  letter.copyist is :player or any seen in readings {
    letter.copyist == :townsperson(seen.reader)
      and letter.parent == seen.copy_id
      and letter.day == seen.day
      and seen.verdict is :passes(_, _)
  }
}

spec fn are_readings_of(readings: [Reading], envelopes: [Envelope], day: Int) -> Bool {
  readings.size == envelopes.size and every at, seen in readings {
    seen.reader == envelopes[at].to and seen.copy_id == envelopes[at].copy_id and seen.day == day
  }
}

// One new copy has gone into this many envelopes, for the sender's friends and perhaps the player.
spec fn has_posted_one_copy(before: World, after: World, sender: Person, envelopes: Int) -> Bool {
  copy_id = before.archive.copies.size
  posted = after.in_the_post[before.in_the_post.size..]
  returned = after.mailbox[before.mailbox.size..]
  after.archive.copies.size == copy_id + 1
    and posted.size + returned.size == envelopes
    and (returned.is_empty() or (returned.size == 1 and returned[0] == copy_id))
    and every envelope in posted {
      envelope.copy_id == copy_id
        and sender.friends.has(envelope.to)
        and is_timely(envelope, after.day)
    }
}

// An envelope arrives 1 or 2 days after it's posted, and is decided on up to 6 days later.
spec fn is_timely(envelope: Envelope, posted: Int) -> Bool {
  1 <= envelope.arrives - posted <= 2 and 0 <= envelope.decided_on - envelope.arrives <= 6
}

spec fn copyists_are_honest(copies: [Letter], people: [Person], lives: [Life]) -> Bool {
  every letter in copies {
    if letter.copyist is :townsperson(id) {
      Int(id) < people.size
        and Int(id) < lives.size
        and is_honest_copy(
          letter,
          sentences_in(copies, letter.parent),
          people[Int(id)],
          lives[Int(id)].diary,
        )
    }
  }
}

// Each testimonial was handed down, or tells of luck that the copyist had had by then. Nothing else
// is new but a postscript.
spec fn is_honest_copy(letter: Letter, parent: [Sentence], copyist: Person, diary: [Luck]) -> Bool {
  every written in letter.sentences {
    copying.is_handed_down(written, parent)
      or (written.kind is :charm and copying.is_postscript(written.phrases, copyist.temper))
      or (written.kind is :testimonial and any stroke in diary {
        stroke.day <= letter.day
          and any arrived: Int { luck.tells_of(written.phrases, copyist, stroke, arrived) }
      })
  }
}

spec fn dates_luck_from(letter: Letter, envelope: Envelope, world: World) -> Bool {
  every written in letter.sentences {
    written.kind is not :testimonial
      or copying.is_handed_down(written, world.archive.copies[envelope.copy_id].sentences)
      or any stroke in world.lives[envelope.to].diary {
        luck.tells_of(written.phrases, world.town.people[envelope.to], stroke, envelope.arrives)
      }
  }
}

spec fn diaries_only_grow(before: [Life], after: [Life], day: Int) -> Bool {
  after.size == before.size
    and every at, life in after { diary_only_grows(before[at].diary, life.diary, day) }
}

// Nothing is taken out, and nothing is put in for a day that had already begun.
spec fn diary_only_grows(before: [Luck], after: [Luck], day: Int) -> Bool {
  before.is_prefix_of(after) and every entry in before.size..after.size { after[entry].day > day }
}

// Nobody makes two copies less than 21 days apart.
spec fn copyists_rest(copies: [Letter]) -> Bool {
  every later in 0..copies.size {
    every earlier in 0..later {
      if copies[later].copyist is :townsperson(_)
          and copies[later].copyist == copies[earlier].copyist {
        copies[later].day - copies[earlier].day >= 21
      }
    }
  }
}

spec fn has_copied_lately(id: PersonId, copies: [Letter], today: Int) -> Bool {
  any letter in copies {
    letter.copyist == :townsperson(id) and today - letter.day < 21
  }
}

// At least four townspeople have copied it since the player sent it.
spec fn is_distant_descendant(id: CopyId, sent: [CopyId], copies: [Letter]) -> Bool {
  id < copies.size
    and copies[source_of(copies, id)].copyist is :player
    and (any letter in sent { letter == source_of(copies, id) })
    and hands_since_source(copies, id) >= 4
}

// Two returns of one of the player's letters are at least 12 days apart.
spec fn returns_are_spaced(mailbox: [CopyId], copies: [Letter]) -> Bool {
  (every id in mailbox { id < copies.size }) and every later in 0..mailbox.size {
    every earlier in 0..later {
      if source_of(copies, mailbox[later]) == source_of(copies, mailbox[earlier]) {
        copies[mailbox[later]].day - copies[mailbox[earlier]].day >= 12
      }
    }
  }
}

// Each person's `last_copy` is their own, and none of their others is later.
spec fn knows_last_copies(lives: [Life], copies: [Letter]) -> Bool {
  (every at, life in lives {
    if life.last_copy is some(last) {
      last < copies.size and copies[last].copyist is :townsperson(id) and Int(id) == at
    }
  })
    and every copy_id, letter in copies {
      if letter.copyist is :townsperson(id) {
        Int(id) < lives.size
          and lives[Int(id)].last_copy is some(last)
          and copy_id <= last < copies.size
          and letter.day <= copies[last].day
      }
    }
}
