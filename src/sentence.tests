fn promise(take phrases: List<Phrase>) -> Sentence {
  Sentence { id: SentenceId { generation: 0, serial: 0 }, kind: :promise, phrases }
}

test "a sentence gets a capital and one closing mark" {
  expect promise([:detail(:boon, "éclairs"), :fixed(" will come")]).text() == "Éclairs will come."
  expect promise([:fixed("it works!")]).text() == "It works!"
}

test "a full stop is added only where there's no mark, inside any quotes and brackets" {
  mark = each("", ".", "!", "?", "?!", "...", "…", ",", ";", ":", "—", "。", "！", "？")
  closers = ["", "\"", "'", "”", "’", "»", ")", "]"]
  typed = "Beware{mark}{each(closers)}{each(closers)}"
  expect promise([:fixed(typed)]).text() == if mark.is_empty() { "{typed}." } else { typed }
}

test "an amount agrees with its noun" {
  expect Phrase.amount(:copies, 1).text() == "1 copy"
  expect Phrase.amount(:copies, 2000).text() == "2000 copies"
}

test "the gist leaves out only the asides" {
  sentence = promise([:fixed("wait "), :aside("a mere "), :amount(:days, 4)])
  expect promise(sentence.gist()).text() == "Wait 4 days."
}
