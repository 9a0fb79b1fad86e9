// What holds at each step, as a copyist works from the dullest sentence up.
part of trimming

// The first `done` in this order have had their turn. While the letter is too long, each of those
// that asks for nothing is skipped or spare. The rest are whole, and no duller than any spare.
spec fn Plan.has_reached(self, done: Int, order: [Size], texts: [Text], interests: [Int]) -> Bool {
  @trims.size == texts.size and interests.size == texts.size and every rank, at in order {
    at < texts.size
      and if rank >= done {
        @trims[at] is :keep and every spare in @spares {
          spare.at < texts.size and spare.at != at and interests[spare.at] <= interests[at]
        }
      } else if @excess > 0 and not asks_for_copies(texts[at]) {
        @trims[at] is :skip or @is_spare(at)
      }
  }
}

// Whatever is duller than a skipped sentence is skipped too, unless it asks.
spec fn Plan.skips_the_dullest(self, texts: [Text], interests: [Int]) -> Bool {
  @trims.size == texts.size and interests.size == texts.size and every at, trim in @trims {
    every other, text in texts {
      if trim is :skip and interests[other] < interests[at] and not asks_for_copies(text) {
        @trims[other] is :skip
      }
    }
  }
}

spec fn Plan.is_spare(self, at: Int) -> Bool {
  any spare in @spares { spare.at == at }
}

spec fn Plan.has_spares_in_order(self, interests: [Int]) -> Bool {
  (every spare in @spares { spare.at < interests.size }) and every later in 0..@spares.size {
    every earlier in 0..later {
      interests[@spares[earlier].at] <= interests[@spares[later].at]
    }
  }
}

// All that has changed is that some spares are now skipped, and none that's left is duller.
spec fn skips_dullest_spares(before: Plan, after: Plan, interests: [Int]) -> Bool {
  after.trims.size == before.trims.size
    and (every spare in after.spares { before.is_spare(spare.at) })
    and every at, trim in after.trims {
      (if before.is_spare(at) { trim is :skip or after.is_spare(at) })
        and if trim != before.trims[at] {
          trim is :skip and before.is_spare(at) and every spare in after.spares {
            at < interests.size
              and spare.at < interests.size
              and interests[at] <= interests[spare.at]
          }
        }
    }
}
