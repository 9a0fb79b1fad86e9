// The table at the top of words.stet, and whether each job takes the text to go on with "day".
table Joint     | text: Str  | reader: Bool | replacing: Bool | amount: Bool | answer: Bool {
  ascii_letter  | "s"        | true         | true            | true         | true
  other_letter  | "é"        | true         | true            | false        | true
  ascii_digit   | "2"        | true         | true            | false        | true
  other_digit   | "٣"        | false        | true            | false        | true
  mark          | "\u{301}"  | false        | true            | false        | true
  mark_on_digit | "2\u{301}" | false        | false           | false        | true
  punctuation   | "."        | false        | false           | false        | true
  space         | " "        | false        | false           | false        | false
}

test "each job ends a word in its own way" {
  joint = each(Joint.all)
  text = "day{joint.text}x"
  expect (plain_words(text) == [text]) == joint.reader
  expect (split_word(text).0 == text) == joint.replacing
  expect runs_on("{joint.text}x") == joint.amount
  expect (last_word(text) == text) == joint.answer
}
