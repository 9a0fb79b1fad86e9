// The family tree of each of the player's letters, pruned to the copies that the player has.
import ./archive { Archive, CopyId, Letter }

// It stands under the last row before it that's less deep.
pub data Row { copy_id: CopyId, depth: Int, descendants: Int }

data Tally {
  descendants: Int = 0,
  branches: Int = 0,  // How many of its own copies are held, or lead to one that is.
}

// There's a row for each copy that's held, and for each where the lines to two of those part.
pub fn trees(archive: Archive, letters: [CopyId], held: Set<CopyId>) -> List<List<Row>> {
  tallies = tally(archive, held)
  has_row = List.filled_by(tallies.size, id => held.has(id) or tallies[id].branches >= 2)
  under = rows_under(archive, has_row)
  letters.map(letter => tree(letter, under, tallies))
}

// A revision heads a tree of its own, so it has no parent here.
fn parent_in_tree(letter: Letter) -> CopyId? {
  if letter.copyist is :player { none } else { letter.parent }
}

// Goes from the newest copy back, so that each tally is complete before it's added to its parent's.
fn tally(archive: Archive, held: Set<CopyId>) -> List<Tally> {
  var tallies = List.filled(archive.copies.size, Tally {})
  for id, letter in reverse archive.copies {
    parent = parent_in_tree(letter) else continue
    tallies[parent].descendants += tallies[id].descendants + 1
    if held.has(id) or tallies[id].branches > 0 { tallies[parent].branches += 1 }
  }

  tallies
}

// For each copy, the rows that stand right under it, in posting order.
fn rows_under(archive: Archive, has_row: [Bool]) -> List<List<CopyId>> {
  var under = List.filled(archive.copies.size, List<CopyId>())

  // For each copy, itself or else its nearest ancestor with a row.
  var nearest_row = List<CopyId>()
  for id, letter in archive.copies {
    if parent_in_tree(letter) is some(parent) {
      above = nearest_row[parent]
      if has_row[id] { under[above].push(id) }
      nearest_row.push(if has_row[id] { id } else { above })
    } else {
      nearest_row.push(id)
    }
  }

  under
}

// This doesn't recurse, since a chain can go on for any number of years.
fn tree(letter: CopyId, under: [List<CopyId>], tallies: [Tally]) -> List<Row> {
  var rows = List<Row>(), pending: List<(CopyId, Int)> = [(letter, 0)]
  while pending.pop() is some((copy_id, depth)) {
    rows.push(Row { copy_id, depth, descendants: tallies[copy_id].descendants })
    pending.append(under[copy_id].reversed().map(id => (id, depth + 1)))
  }

  rows
}
