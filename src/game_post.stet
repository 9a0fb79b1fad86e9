// The commands that send letters, pass the time and open the mail.
part of game

const first_recipients = 8

fn Game.send(edit self, typed: Str, edit page: Page) {
  // What goes out is the draft, as a new copy of the letter that it was revised from.
  claim if succeeds {
    @world.archive.copies.size == old @world.archive.copies.size + 1
      and @world.archive.copies.last() is some(letter)
      and letter.sentences == old @desk.draft
      and letter.parent == old @desk.parent
  }

  if @desk.draft.is_empty() {
    fail Refusal { message: "Your page is blank. Try `sample`." }
  }

  recipients = if typed.is_empty() {
    @world.pick_recipients(first_recipients)
  } else {
    @addressees(typed)
  }

  @world.send(@desk.parent, @desk.draft, recipients)
  @desk = Desk.new(@world.archive, @world.sent.last())

  names = recipients.map(id => @world.town.people[id].first_name)
  page.say("After dark, you post letter {@world.sent.size} to {listed(names)}. Now `wait`.")
  @warn_of_weariness(edit page)
}

// Without this, a good letter that's sent into a tired town would seem to have failed on its words.
fn Game.warn_of_weariness(self, edit page: Page) {
  weary = @world.weary_count()
  if weary * 2 > @world.town.people.size {
    page.say("""
      Just now, {weary} people are weary of copying. A letter goes further in a rested town, and you
      can always send it again.
      """)
  }
}

fn Game.addressees(self, typed: Str) -> List<PersonId> {
  var people = List<PersonId>()
  for name in typed.split(',') { _ = people.push_unique(@person_named(name.trim())) }
  people
}

// Even a wait with no number ends, since the player's own luck is news.
fn Game.wait(edit self, typed: Str, edit page: Page) {
  days: Int? = if typed.is_empty() { none } else { refusal.positive(typed) }
  start = @world.day
  loop {
    has_news = @live_a_day(edit page)
    if has_news { return }
    if days == @world.day - start { break }
  }

  page.dated(@world.day, "Nothing for you today.")
}

// Returns true if something happened that the player may want to act on.
fn Game.live_a_day(edit self, edit page: Page) -> Bool {
  readings = @world.readings.size
  mail = @world.mailbox.size
  strokes = @world.player_diary.size
  was_quiet = @world.is_quiet()
  @world.next_day()

  for seen in @world.readings[readings..] {
    if @world.archive.copies[seen.copy_id].copyist is :player {
      page.dated(@world.day, "{@world.town.people[seen.reader].name()} {seen.verdict.outcome()}.")
    }
  }

  var news = @world.player_diary[strokes..].map(
    stroke => "Luck! You write in your diary: \"I {stroke.event}.\""
  )
  for at in mail..@world.mailbox.size {
    news.push("An envelope lands in your mailbox. Type `read {at + 1}`.")
  }

  if @world.is_quiet() and not was_quiet {
    news.push("The last copy is gone, and the chain is broken.")
  }

  for text in news { page.dated(@world.day, text) }
  not news.is_empty()
}

fn Game.list_mail(self, edit page: Page) {
  if @world.mailbox.is_empty() { page.say("Your mailbox is empty.") }
  for at, id in @world.mailbox { page.numbered(at, @postmark(id)) }
}

fn Game.postmark(self, id: CopyId) -> Text {
  letter = @world.archive.copies[id]
  (source, hands) = @world.archive.source(id)
  number = (@world.sent.find(source) else panic("the player's letters were all sent")) + 1

  // `with_noun` would put a comma in 1000.
  copyists = if hands == 1 { "1 copyist" } else { "{hands} copyists" }
  "Day {letter.day}, from {@name_of(letter.copyist)}: your letter {number}, after {copyists}."
}

fn Game.read(edit self, typed: Str, edit page: Page) {
  @show_copy(@copy_or_latest(typed, [:envelope, :variant]), edit page)
}

fn Game.show_copy(edit self, id: CopyId, edit page: Page) {
  @copy_in_view = id
  page.say(@postmark(id))
  page.gap()

  as_sent = @world.archive.sentences_of(@world.archive.source(id).0)
  returned = @world.archive.sentences_of(id)
  for at, line in returned {
    is_yours = contains_id(as_sent, line.id)
    page.numbered(
      at,
      line.text(),
      if as_sent.has(line) { " " } else if is_yours { "~" } else { "+" },
    )
  }

  lost = as_sent.count(line => not contains_id(returned, line.id))
  page.gap()
  page.say(
    "(~ reworded, + new, {lost.with_noun("sentence")} lost.) Try `who 1`, `history` or `revise`."
  )
  @update_notebook(id, edit page)
}
