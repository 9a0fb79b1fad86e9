import ./samples { archive_of, line, neighbor }

// Anyone who adds a postscript to the original gives it this id.
fn postscript(text: Str) -> Sentence {
  Sentence { ..line(0, text), id: SentenceId { generation: 1, serial: 1 } }
}

fn written(sentence: Sentence, hands: [Hand]) -> Side { Side { fate: :written(sentence), hands } }

const not_in_branch = Side { fate: :not_in_branch, hands: [] }

test "a postscript that two people added separately is two sentences, wherever each stands" {
  archive = archive_of([
    (none, :player, [line(1, "a")]),
    (0, neighbor(0), [line(1, "a"), postscript("P.S.")]),
    (0, :player, [postscript("P.S."), line(1, "a")]),
  ])
  expect compare(archive, 1, 2) == Comparison {
    ancestor: 0,
    alike: 1,
    differences: [
      Difference { a: written(postscript("P.S."), [neighbor(0)]), b: not_in_branch },
      Difference { a: not_in_branch, b: written(postscript("P.S."), [:player]) },
    ],
    is_reordered: false,
  }
}

test "a pair that reads the same is alike, and what both sides lost isn't shown" {
  archive = archive_of([
    (none, :player, [line(1, "a"), line(2, "b")]),
    (0, neighbor(0), [line(1, "x")]),
    (0, :player, [line(1, "X.")]),
  ])
  expect compare(archive, 1, 2)
    == Comparison { ancestor: 0, alike: 1, differences: [], is_reordered: false }
}

test "each change since the ancestor is credited, even one that was undone or led to a loss" {
  archive = archive_of([
    (none, :player, [line(1, "before"), line(2, "b")]),
    (0, neighbor(0), [line(1, "a"), line(2, "b")]),
    (1, :player, [line(1, "x"), line(2, "b")]),
    (1, neighbor(1), [line(1, "y"), line(2, "b")]),
    (2, :player, [line(1, "a"), line(2, "b")]),
    (3, neighbor(2), [line(1, "y"), line(2, "b")]),
    (5, neighbor(3), [line(2, "b")]),
  ])
  expect compare(archive, 6, 4)?.differences == [
    Difference {
      a: Side { fate: :lost, hands: [neighbor(1), neighbor(3)] },
      b: written(line(1, "a"), [:player, :player]),
    },
  ]
}

test "two sides that made the same new order don't differ in order" {
  archive = archive_of([
    (none, :player, [line(1, "a"), line(2, "b")]),
    (0, :player, [line(2, "b"), line(1, "a")]),
    (0, :player, [line(2, "b"), line(1, "a")]),
  ])
  expect compare(archive, 1, 2)?.is_reordered == false
  expect compare(archive, 1, 0)?.is_reordered == true
}

test "two originals aren't related, though they read the same" {
  archive = archive_of([(none, :player, [line(1, "a")]), (none, :player, [line(1, "a")])])
  expect compare(archive, 0, 1) is none and compare(archive, 1, 0) is none
}
