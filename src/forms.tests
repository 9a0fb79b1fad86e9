import ./requests

fn joined(phrases: [Phrase]) -> Text { phrases.map(phrase => phrase.text()).join("") }

expect catalog[0].outline() == "This letter was begun by <name> in <place>."
expect Set.of(catalog.map(entry => entry.code)).size == catalog.size

test "only instructions ask for copies, and only testimonials tell of luck" {
  entry = each(catalog)
  expect requests.asks_for_copies(joined(entry.phrases)) == (entry.kind is :instruction)
  expect entry.phrases.has(:detail(:luck, "")) == (entry.kind is :testimonial)
}

test "each instruction asks for the number that it suggests" {
  expect catalog.filter_map(entry => requests.request_in(joined(entry.phrases))) == [5, 7, 4]
}

test "own words have their amounts and afterthought picked out" {
  expect own_words("Send 5 copies, and be quick!")
    == [Phrase.fixed("Send "), :amount(:copies, 5), :aside(", and be quick!")]
  expect own_words("1 daydream") == [Phrase.fixed("1 daydream")]
}

test "own words stay just as they were typed" (picks: List<u8>, other: Text) {
  pieces = ["1 day", "2 days", "02 days", "+2 days", "0 copies", " ", ", and ", "é", other[..]]
  text = picks.map(at => pieces[Int(at) % pieces.size]).join("")
  expect joined(own_words(text)) == text
}
