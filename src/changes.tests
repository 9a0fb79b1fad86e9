import ./samples { line }

test "each kind of difference is listed once" {
  parent = [line(1, "a"), line(2, "b"), line(3, "c")]
  child = [line(3, "c"), line(1, "A!"), line(4, "d")]
  expect between(parent, child) == [
    Change.reworded(line(1, "a"), line(1, "A!")),
    :added(line(4, "d")),
    :dropped(line(2, "b")),
    :reordered,
  ]
}

test "of two sentences with the same words, the one that was dropped is named" {
  expect between([line(1, "a"), line(2, "a")], [line(2, "a")]) == [Change.dropped(line(1, "a"))]
}

type Serial = Int where 0 <= it <= 3

fn letter_of(lines: [(Serial, Bool)]) -> List<Sentence> {
  Map.of(lines, ((serial, variant)) => (serial, line(serial, "{variant}"))).values()
}

test "only a faithful copy has no changes" (a: List<(Serial, Bool)>, b: List<(Serial, Bool)>) {
  parent = letter_of(a)
  for child in [letter_of(b), parent, parent.reversed()] {
    expect between(parent, child).is_empty() == (parent == child)
  }
}
