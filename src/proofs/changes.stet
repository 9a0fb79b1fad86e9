// Why comparing the ids that two letters share finds every new order, and nothing else.
part of changes

spec fn shared(ids: [SentenceId], others: [SentenceId]) -> List<SentenceId> {
  ids.filter(id => others.has(id))
}

proof fn shared_ids_show_swaps(ids: [SentenceId], others: [SentenceId]) {
  claim if ids.all_distinct(id => id) and others.all_distinct(id => id) {
    (shared(ids, others) != shared(others, ids)) == has_swapped_pair(ids, others)
  }

  if not ids.all_distinct(id => id) or not others.all_distinct(id => id) { return }

  // Leaving out the ids that aren't shared changes the order of neither list.
  sharing_keeps_order(ids, others)
  sharing_keeps_order(others, ids)  // The same, the other way round.
  prove has_swapped_pair(ids, others) == has_swapped_pair(shared(ids, others), shared(others, ids))
  if not has_swapped_pair(ids, others) {
    unswapped_lists_are_equal(shared(ids, others), shared(others, ids))
  }
}

proof fn sharing_keeps_order(ids: [SentenceId], others: [SentenceId]) {
  claim every first: SentenceId {
    every second: SentenceId {
      comes_before(shared(ids, others), first, second)
        == (comes_before(ids, first, second) and others.has(first) and others.has(second))
    }
  }
}

// Both lists have to end with the same id, or else their last ids would be a swapped pair.
proof fn unswapped_lists_are_equal(ids: [SentenceId], others: [SentenceId]) {
  require ids.all_distinct(id => id), others.all_distinct(id => id)
  require every id in ids { others.has(id) }, every id in others { ids.has(id) }
  require not has_swapped_pair(ids, others)

  claim ids == others

  last = ids.last() else return
  other_last = others.last() else return
  prove if last != other_last {
    comes_before(ids, other_last, last) and comes_before(others, last, other_last)
  }

  prove last == other_last
  unswapped_lists_are_equal(ids[..ids.size - 1], others[..others.size - 1])
}

proof fn same_ids_same_letter(parent: [Sentence], child: [Sentence]) {
  claim if has_distinct_ids(parent)
      and every sentence in child { parent.has(sentence) }
      and every sentence in parent { has_id(child, sentence.id) }
      and shared(ids_of(parent), ids_of(child)) == shared(ids_of(child), ids_of(parent)) {
    parent == child
  }
}
