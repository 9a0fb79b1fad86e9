// The town in motion: luck falls, the post goes round, and now and then a copy finds the player.
import random { Rng }
import ./archive {
  Archive, CopyId, Letter, generation_after, hands_since_source, sentences_in, source_of,
}
import ./copying { Copyist }
import ./desk { is_honest_draft }
import ./luck { Luck }
import ./reading { Reader, Verdict }
import ./requests { asks_for_copies }
import ./sentence { Sentence, has_sound_ids, wording }
import ./town { Person, PersonId, Town }

part world_rules

const daily_luck = 0.025
const weary_days = 21

// A copy is distant once it has been through this many hands since the player's.
const distant_hands = 4
const return_chance = 0.5
const days_between_returns = 12

data Envelope { copy_id: CopyId, to: PersonId, arrives: Int, decided_on: Int }

pub data Life { diary: List<Luck> = [], last_copy: CopyId? = none }

// What one person made of one copy.
pub data Reading { day: Int, reader: PersonId, copy_id: CopyId, verdict: Verdict }

pub type World {
  pub readonly town: Town,
  pub readonly day: Int = 1,
  pub readonly archive: Archive = Archive.new(),
  pub readonly lives: SideTable<PersonId, Life>,
  pub readonly player_diary: List<Luck> = [],
  pub readonly readings: List<Reading> = [],
  pub readonly sent: List<CopyId> = [],
  pub readonly mailbox: List<CopyId> = [],
  in_the_post: List<Envelope> = [],

  // Luck has a generator to itself, so that no letter can bring it or keep it away.
  fortune: Rng,
  rng: Rng,
}
  // A copy never changes once it's posted.
  claim every method { (old @archive.copies).is_prefix_of(@archive.copies) }

  // Nobody posts a blank page.
  claim every letter in @archive.copies { not letter.sentences.is_empty() }

  // People judge the copy that reached them, and only one who passes it on is named on the next.
  claim every seen in @readings { is_verdict_on_own_copy(seen, @town.people, @archive.copies) }
  claim every letter in @archive.copies { is_made_by_its_reader(letter, @readings) }

  // A copyist rests before they copy another.
  claim every letter in @archive.copies { letter.day <= @day }
  claim knows_last_copies(@lives.items, @archive.copies)
  claim copyists_rest(@archive.copies)

  // The player's mail descends from what they sent, and doesn't come all at once.
  claim every id, letter in @archive.copies {
    if letter.copyist is :player { @sent.has(id) }
  }
  claim every id in @mailbox { is_distant_descendant(id, @sent, @archive.copies) }
  claim returns_are_spaced(@mailbox, @archive.copies)

  // Nobody can write luck into a diary to suit a letter, or testify to luck that isn't there.
  claim every method {
    identical(@town, old @town) and diaries_only_grow(old @lives.items, @lives.items, old @day)
  }
  claim every method except [next_day] { @day == old @day and identical(@fortune, old @fortune) }
  claim every life in @lives.items {
    every stroke in life.diary { stroke.day <= @day }
  }
  claim copyists_are_honest(@archive.copies, @town.people, @lives.items)

  // That goes for the player too.
  claim every method { diary_only_grows(old @player_diary, @player_diary, old @day) }
  claim every letter in @archive.copies {
    if letter.copyist is :player {
      is_honest_draft(letter.sentences, sentences_in(@archive.copies, letter.parent), @player_diary)
    }
  }

pub fn World.new(seed: Int) -> World {
  var rng = random.stream(seed, 0)
  town = Town.invent(edit rng)
  lives = SideTable<PersonId, Life>.filled(town.people, Life {})
  var world = World { town, lives, rng, fortune: random.stream(seed, 1) }
  while world.player_diary.size < 3 {
    _ = world.player_diary.push_unique(luck.draw(edit world.fortune, 0))
  }

  world
}

// Posts a letter of the player's. `parent` is the copy that it was revised from.
pub fn World.send(edit self, parent: CopyId?, sentences: [Sentence], recipients: [PersonId]) {
  proved require not sentences.is_empty()
  proved require has_sound_ids(
    sentences,
    sentences_in(@archive.copies, parent),
    generation_after(@archive.copies, parent),
  )
  proved require is_honest_draft(sentences, sentences_in(@archive.copies, parent), @player_diary)

  // It's filed as it was written, and goes to each recipient. The chains in the post carry on.
  claim @archive.copies.size == old @archive.copies.size + 1
  claim @archive.copies.last() is some(letter)
    and letter.copyist is :player
    and letter.parent == parent
    and letter.sentences == sentences
  claim (old @in_the_post).is_prefix_of(@in_the_post)
    and @in_the_post.size == old @in_the_post.size + recipients.size
  claim every at, sent in @in_the_post[old @in_the_post.size..] {
    sent.copy_id == old @archive.copies.size and sent.to == recipients[at] and is_timely(sent, @day)
  }

  copy_id = @archive.file(Letter { parent, copyist: :player, day: @day, sentences })
  proof archive.descent_is_kept(old @archive.copies, @archive.copies)
  @sent.push(copy_id)
  for to in recipients { @post(copy_id, to) }
}

// Picks people at random, and prefers those who haven't copied a letter lately.
pub fn World.pick_recipients(edit self, count: Size) -> List<PersonId> {
  var people = @town.everyone()
  @rng.shuffle(edit people)
  people.sort_by(id => @is_weary(id))
  people.truncate(count)
  people
}

pub fn World.is_quiet(self) -> Bool { @in_the_post.is_empty() }

// The copy in each envelope that's still to be decided on.
pub fn World.circulating(self) -> List<CopyId> { @in_the_post.map(envelope => envelope.copy_id) }

pub fn World.next_day(edit self) {
  // Each envelope that's due is read once, by the person that it was sent to.
  claim @day == old @day + 1
  claim are_readings_of(
    @readings[(old @readings.size)..],
    (old @in_the_post).filter(envelope => envelope.decided_on <= @day),
    @day,
  )

  // Those leave the post, and the rest stay in it.
  claim every envelope in @in_the_post { envelope.decided_on > @day }
  claim (old @in_the_post).filter(envelope => envelope.decided_on > @day).is_prefix_of(@in_the_post)

  @day += 1
  for id in @town.everyone() {
    if @fortune.chance(daily_luck) { @lives[id].diary.push(luck.draw(edit @fortune, @day)) }
  }

  if @fortune.chance(daily_luck) { @player_diary.push(luck.draw(edit @fortune, @day)) }

  due = @in_the_post.filter(envelope => envelope.decided_on <= @day)
  @in_the_post.retain(envelope => envelope.decided_on > @day)
  for envelope in due { @decide(envelope) }
}

// Someone reads the copy that was sent to them, and passes it on or drops it.
fn World.decide(edit self, envelope: Envelope) {
  claim @readings
    == old @readings + [
      Reading {
        day: @day,
        reader: envelope.to,
        copy_id: envelope.copy_id,
        verdict: reading.judge(
          (old self).reader(envelope),
          wording(old @archive.copies[envelope.copy_id].sentences),
        ),
      },
    ]

  // One who passes it on makes one copy, and posts it as many times as they chose to.
  claim (old @in_the_post).is_prefix_of(@in_the_post) and (old @mailbox).is_prefix_of(@mailbox)
  claim if @readings[@readings.size - 1].verdict is :passes(copies, _) {
    has_posted_one_copy(old self, self, @town.people[envelope.to], copies)
  } else {
    identical(self, World { ..old self, readings: @readings })
  }

  reader = @reader(envelope)
  verdict = reading.judge(reader, wording(@archive.copies[envelope.copy_id].sentences))
  @readings.push(Reading { day: @day, reader: envelope.to, copy_id: envelope.copy_id, verdict })
  if verdict is :passes(copies, _) { @pass_on(envelope, reader, copies) }
}

fn World.reader(self, envelope: Envelope) -> Reader {
  // They bring their own character, friends, last copy and luck, and nobody else's.
  claim result.person == @town.people[envelope.to]
  claim result.friend_names == result.person.friends.map(id => @town.people[id].first_name)
  claim result.remembered == wording(@archive.sentences_of(@lives[envelope.to].last_copy))
  claim result.is_weary == has_copied_lately(envelope.to, @archive.copies, @day)
  claim result.feels_lucky
    == any stroke in @lives[envelope.to].diary { stroke.day >= envelope.arrives - 7 }

  person = @town.people[envelope.to]
  life = @lives[envelope.to]
  Reader {
    person,
    friend_names: person.friends.map(id => @town.people[id].first_name),
    remembered: wording(@archive.sentences_of(life.last_copy)),
    is_weary: @is_weary(envelope.to),
    feels_lucky: luck.coincidence(life.diary, envelope.arrives) is not none,
  }
}

pub fn World.is_weary(self, id: PersonId) -> Bool {
  // The rest lasts no longer than it should, either.
  claim result == has_copied_lately(id, @archive.copies, @day)

  @lives[id].last_copy is some(copy_id) and @day - @archive.copies[copy_id].day < weary_days
}

pub fn World.weary_count(self) -> Int { @town.everyone().count(id => @is_weary(id)) }

fn World.pass_on(edit self, envelope: Envelope, reader: Reader, copies: Int) {
  proved require not has_copied_lately(envelope.to, @archive.copies, @day)
  proved require Int(envelope.to) < @town.people.size and reader.person == @town.people[envelope.to]
  proved require @readings.last() is some(seen)
    and seen.day == @day
    and seen.reader == envelope.to
    and seen.copy_id == envelope.copy_id
    and seen.verdict is :passes(_, _)
  proved require any sentence in sentences_in(@archive.copies, envelope.copy_id) {
    asks_for_copies(sentence.text())
  }

  claim if copies <= reader.person.friends.size {
    has_posted_one_copy(old self, self, reader.person, copies)
  }

  // A new testimonial counts its days from when this envelope came.
  claim @archive.copies.last() is some(letter) and dates_luck_from(letter, envelope, self)

  // The copyist is given all of their diary, so recent luck is always told.
  claim if any stroke in @lives[envelope.to].diary { stroke.day >= envelope.arrives - 7 } {
    @archive.copies.last() is some(letter) and any written in letter.sentences {
      written.kind is :testimonial
        and written.id.generation == generation_after(old @archive.copies, envelope.copy_id)
    }
  }

  parent = envelope.copy_id
  transcript = copying.copy_out(
    Copyist { reader, diary: @lives[envelope.to].diary, arrived: envelope.arrives },
    @archive.copies[parent].sentences,
    @archive.next_generation(parent),
    edit @rng,
  )
  copy_id = @archive.file(Letter {
    parent,
    copyist: :townsperson(envelope.to),
    day: @day,
    sentences: transcript.sentences,
    motives: transcript.motives,
  })

  proof archive.descent_is_kept(old @archive.copies, @archive.copies)

  @lives[envelope.to].last_copy = copy_id

  var left = copies
  if @may_return(copy_id) and @rng.chance(return_chance) {
    @mailbox.push(copy_id)
    left -= 1
  }

  for to in @rng.sample(reader.person.friends, left) { @post(copy_id, to) }
}

// Returns are spaced out for each of the player's letters, so an old chain can't crowd out a new.
fn World.may_return(self, copy_id: CopyId) -> Bool {
  // Nothing else holds a copy back, such as the returns of another letter.
  claim result
    == (hands_since_source(@archive.copies, copy_id) >= 4 and every earlier in @mailbox {
      source_of(@archive.copies, earlier) != source_of(@archive.copies, copy_id)
        or @day - @archive.copies[earlier].day >= 12
    })

  (source, hands) = @archive.source(copy_id)
  hands >= distant_hands
    and not @mailbox.any(
      earlier => @day - @archive.copies[earlier].day < days_between_returns
        and @archive.source(earlier).0 == source
    )
}

// A letter takes a day or two to arrive, and may then sit on the mantelpiece.
fn World.post(edit self, copy_id: CopyId, to: PersonId) {
  claim @in_the_post.last() is some(sent)
    and identical(self, World { ..old self, in_the_post: old @in_the_post + [sent], rng: @rng })
    and sent.copy_id == copy_id
    and sent.to == to
    and is_timely(sent, @day)

  arrives = @day + @rng.between(1, 2)
  @in_the_post.push(Envelope { copy_id, to, arrives, decided_on: arrives + @rng.between(0, 6) })
}
