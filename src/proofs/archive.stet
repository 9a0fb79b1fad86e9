// Filing more copies doesn't change where the earlier ones stand in their lines of descent.
part of archive

pub proof fn descent_is_kept(copies: [Letter], more: [Letter]) {
  require copies.is_prefix_of(more)

  claim every id in 0..copies.size { generation(more, id) == generation(copies, id) }
  claim every id in 0..copies.size { source_of(more, id) == source_of(copies, id) }
}

// A copy's descendants descend from its ancestors too.
pub proof fn descent_is_transitive(copies: [Letter], middle: Int) {
  claim every id: Int { shares_ancestors(copies, id, middle) } by {
    descent_passes_down(copies, id, middle)
  }
}

proof fn descent_passes_down(copies: [Letter], id: Int, middle: Int) {
  decreases id
  claim shares_ancestors(copies, id, middle)

  if 0 <= id < copies.size and copies[id].parent is some(parent) and parent < id {
    descent_passes_down(copies, parent, middle)
  }
}

spec fn shares_ancestors(copies: [Letter], id: Int, middle: Int) -> Bool {
  not descends_from(copies, id, middle) or every other: Int {
    if descends_from(copies, middle, other) { descends_from(copies, id, other) }
  }
}
