// What holds at each step, as a copyist works from the dullest sentence up.
part of copying

// The first `done` in this order have had their turn. Of those that ask for nothing, none is kept
// whole while the letter is too long, and the first `reconsidered` are all skipped.
spec fn is_trimmed_in_order(
  order: [Size],
  trims: [Trim],
  texts: [Text],
  done: Int,
  reconsidered: Int,
  excess: Int,
) -> Bool {
  0 <= reconsidered <= done and every rank, at in order {
    at < trims.size
      and at < texts.size
      and if rank >= done {
        trims[at] is :keep
      } else if not reading.asks_for_copies(texts[at]) {
        (excess <= 0 or trims[at] is not :keep) and (rank >= reconsidered or trims[at] is :skip)
      }
  }
}

// Only the first `reconsidered` in this order can be duller than a sentence that's skipped.
spec fn skips_only_the_dullest(
  order: [Size],
  trims: [Trim],
  interests: [Int],
  reconsidered: Int,
) -> Bool {
  trims.size == interests.size and every at, trim in trims {
    every rank, other in order {
      other < interests.size
        and if trim is :skip and interests[other] < interests[at] { rank < reconsidered }
    }
  }
}
