// What the player can find out by asking around town.
import ./archive { CopyId }
import ./page { Page, listed }
import ./reading { Excuse }
import ./sentence { wording }
import ./town { PersonId }
import ./world { Reading, World }

pub fn directory(world: World, edit page: Page) {
  var rows = List<List<Text>>()
  for id: PersonId, person in world.town.people {
    rows.push([
      person.name(),
      person.trade,
      person.temper.name,
      person.hope.wish,
      if world.is_weary(id) { "(weary)" } else { "" },
    ])
  }

  rows.sort()
  rows.insert(0, ["NAME", "TRADE", "TEMPER", "HOPES FOR"])
  page.table(rows)
}

pub fn visit(world: World, id: PersonId, edit page: Page) {
  person = world.town.people[id]
  page.say("""
    {person.name()}, {person.trade}, hopes for {person.hope.wish}. {person.temper.habit} Has
    patience for about {person.patience} words, and writes to
    {listed(person.friends.map(friend => world.town.people[friend].first_name))}.
    """)
  if world.is_weary(id) { page.say("Is weary of copying just now.") }
  if world.readings.last_where(seen => seen.reader == id) is some(seen) {
    page.say("Last read a copy on day {seen.day}, and {seen.verdict.outcome()}.")
  }

  diary = world.lives[id].diary
  page.say(if diary.is_empty() { "Has had no luck yet." } else { "Tells you of their luck:" })
  for stroke in diary { page.dated(stroke.day, "\"I {stroke.event}.\"") }
}

// How each of the player's letters is faring, counting all of its descendants.
pub fn news(world: World, edit page: Page) {
  weary = world.weary_count()
  page.say(
    "Day {world.day} in {world.town.name}. Weary of copying: {weary} of {world.town.people.size}."
  )

  sources = world.archive.sources()
  for at, sent in world.sent {
    page.gap()
    readings = world.readings.filter(seen => sources[seen.copy_id] == sent)
    circulating = world.circulating().filter(id => sources[id] == sent)
    reached = Set.of(readings.map(seen => seen.reader)).size
    copied = readings.count(seen => seen.verdict is :passes(_, _))
    page.say("""
      Letter {at + 1} has reached {reached.with_noun("person", "people")} and been passed on
      {copied.with_noun("time")}, with {circulating.size} in the post.
      """)
    tell_excuses(readings, edit page)
    tell_favorites(world, circulating, edit page)
  }
}

fn tell_excuses(readings: [Reading], edit page: Page) {
  tally = Excuse.all.map(excuse => (readings.count(seen => seen.verdict == :drops(excuse)), excuse))
  for (count, excuse) in tally.sorted_by(entry => -entry.0) {
    if count > 0 {
      page.item("  ", "Dropped {count.with_noun("time")}: they {excuse.reason}.")
    }
  }
}

fn tell_favorites(world: World, circulating: [CopyId], edit page: Page) {
  var tally = Map<Text, Int>()
  for id in circulating {
    for text in Set.of(wording(world.archive.sentences_of(id))) { tally.increment(text) }
  }

  for entry in tally.entry_list().sorted_by(entry => -entry.value).first_items(3) {
    page.item("  In {entry.value} of {circulating.size}: ", entry.key)
  }
}
