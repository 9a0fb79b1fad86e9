// The family tree of each of the player's letters, pruned to the copies that the player has.
import ./archive { Archive, CopyId, Letter, descends_from, source_of }

// It stands under the last row before it that's less deep.
pub data Row { copy_id: CopyId, depth: Int, descendants: Int }

data Tally {
  descendants: Int = 0,
  branches: Int = 0,  // How many of its own copies are held, or lead to one that is.
}

// There's a row for each copy that's held, and for each where the lines to two of those part.
pub fn trees(archive: Archive, letters: [CopyId], held: Set<CopyId>) -> List<List<Row>> {
  claim result.size == letters.size
  claim every at, rows in result { is_true_tree(rows, letters[at], archive.copies) }

  tallies = tally(archive, held)
  has_row = List.filled_by(tallies.size, id => held.has(id) or tallies[id].branches >= 2)
  under = rows_under(archive, has_row)
  copies: ProofOnly<List<Letter>> = proof_only(archive.copies)
  letters.map(letter => tree(letter, under, tallies, copies))
}

// The letter comes first, and every other row stands under it. Each row descends from all that it
// stands under.
spec fn is_true_tree(rows: [Row], letter: CopyId, copies: [Letter]) -> Bool {
  rows.size > 0
    and rows[0].copy_id == letter
    and rows[0].depth == 0
    and (every at in 1..rows.size { rows[at].depth > 0 })
    and shows_true_descent(rows, copies)
}

spec fn shows_true_descent(rows: [Row], copies: [Letter]) -> Bool {
  every lower in 0..rows.size {
    every upper in 0..lower {
      if stands_under(rows, lower, upper) {
        is_descendant(copies, rows[lower].copy_id, rows[upper].copy_id)
      }
    }
  }
}

// This is how a player reads the indents.
spec fn stands_under(rows: [Row], lower: Int, upper: Int) -> Bool {
  0 <= upper <= lower < rows.size
    and every at in upper + 1..lower + 1 { rows[at].depth > rows[upper].depth }
}

// It's a later copy, and doesn't descend through another of the player's letters.
spec fn is_descendant(copies: [Letter], id: Int, ancestor: Int) -> Bool {
  id > ancestor
    and descends_from(copies, id, ancestor)
    and source_of(copies, id) == source_of(copies, ancestor)
}

spec fn lists_descendants(under: [List<CopyId>], copies: [Letter]) -> Bool {
  every above, ids in under {
    every id in ids { is_descendant(copies, id, above) }
  }
}

// A revision heads a tree of its own, so it has no parent here.
fn parent_in_tree(letter: Letter) -> CopyId? {
  if letter.copyist is :player { none } else { letter.parent }
}

// Goes from the newest copy back, so that each tally is complete before it's added to its parent's.
fn tally(archive: Archive, held: Set<CopyId>) -> List<Tally> {
  var tallies = List.filled(archive.copies.size, Tally {})
  for id, letter in reverse archive.copies {
    parent = parent_in_tree(letter) else continue
    tallies[parent].descendants += tallies[id].descendants + 1
    if held.has(id) or tallies[id].branches > 0 { tallies[parent].branches += 1 }
  }

  tallies
}

// For each copy, the rows that stand right under it, in posting order.
fn rows_under(archive: Archive, has_row: [Bool]) -> List<List<CopyId>> {
  claim lists_descendants(result, archive.copies)

  var under = List.filled(archive.copies.size, List<CopyId>())

  // For each copy, itself or else its nearest ancestor with a row.
  var nearest_row = List<CopyId>()
  for id, letter in archive.copies {
    invariant lists_descendants(under, archive.copies) and nearest_row.size == id
    invariant every at, row in nearest_row { row == at or is_descendant(archive.copies, at, row) }

    if parent_in_tree(letter) is some(parent) {
      above = nearest_row[parent]
      if has_row[id] { under[above].push(id) }
      nearest_row.push(if has_row[id] { id } else { above })
    } else {
      nearest_row.push(id)
    }
  }

  under
}

// This doesn't recurse, since a chain can go on for any number of years.
fn tree(
  letter: CopyId,
  under: [List<CopyId>],
  tallies: [Tally],
  copies: ProofOnly<List<Letter>>,
) -> List<Row> {
  proved require lists_descendants(under, copies)

  claim is_true_tree(result, letter, copies)

  var rows = List<Row>(), pending: List<(CopyId, Int)> = [(letter, 0)]
  while pending.pop() is some((copy_id, depth)) {
    invariant if rows.is_empty() {
      pending == [(letter, 0)]
    } else {
      is_true_tree(rows, letter, copies) and every (_, level) in pending { level > 0 }
    }

    // The deepest rows are taken first, and each descends from all that it will stand under.
    invariant every later in 0..pending.size {
      every earlier in 0..later { pending[earlier].1 <= pending[later].1 }
    }

    invariant every (id, level) in pending {
      every upper, row in rows {
        if level > row.depth and stands_under(rows, rows.size - 1, upper) {
          is_descendant(copies, id, row.copy_id)
        }
      }
    }

    rows.push(Row { copy_id, depth, descendants: tallies[copy_id].descendants })
    pending.append(under[copy_id].reversed().map(id => (id, depth + 1)))
    proof archive.descent_is_transitive(copies, copy_id)
  }

  rows
}
