import ./samples { archive_of, line, neighbor }

// Copies 1 and 2 are made from the original, 3 from 2, and the player revises 3.
fn family() -> Archive {
  archive_of([
    (none, :player, [line(1, "a")]),
    (0, neighbor(0), [line(1, "cousin")]),
    (0, neighbor(1), [line(1, "b")]),
    (2, neighbor(2), [line(1, "b")]),
    (3, :player, []),
  ])
}

test "neither a cousin nor a faithful copyist gets the credit" {
  expect family().credits(4) == [
    Credit { copy_id: 0, copyist: :player, change: :added(line(1, "a")) },
    Credit { copy_id: 2, copyist: neighbor(1), change: :reworded(line(1, "a"), line(1, "b")) },
    Credit { copy_id: 4, copyist: :player, change: :dropped(line(1, "b")) },
  ]
}

test "hands are counted from the player's last revision" {
  expect family().source(3) == (0, 2)
  expect family().source(4) == (4, 0)
  expect family().sources() == [0, 0, 0, 0, 4]
  expect family().next_generation(4) == 4 and family().next_generation(none) == 0
}

test "a copy counts as its own ancestor, and descent runs through a revision" {
  (first, second, ancestor) = each((1, 3, 0), (4, 1, 0), (4, 2, 2), (3, 3, 3))
  expect family().last_common_ancestor(first, second) == ancestor
  expect family().last_common_ancestor(second, first) == ancestor
}
