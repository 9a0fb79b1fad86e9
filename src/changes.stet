// The differences between a copy and its parent. They're worked out from the two letters, and not
// reported by the copyist, so no edit can go unrecorded.
import ./sentence { Sentence, SentenceId, contains_id, find_by_id, has_distinct_ids, has_id }

part proofs/changes

pub type Change =
  | added(Sentence)
  | reworded(before: Sentence, after: Sentence)
  | dropped(Sentence)
  | reordered

// The sentence that was changed, or none if it was their order.
pub fn Change.subject(self) -> SentenceId? {
  match self {
    :added(sentence) | :reworded(_, sentence) | :dropped(sentence) => sentence.id
    :reordered => none
  }
}

pub fn between(parent: [Sentence], child: [Sentence]) -> List<Change> {
  // Every difference is listed.
  claim every sentence in child {
    parent.has(sentence) or any change in result { writes(change, sentence) }
  }

  claim every sentence in parent { has_id(child, sentence.id) or result.has(:dropped(sentence)) }

  // Nothing else is.
  claim every change in result { is_real(change, parent, child) }

  // A new order is listed when two sentences have changed places, and only then.
  claim if has_distinct_ids(parent) and has_distinct_ids(child) {
    result.has(:reordered) == has_swapped_pair(ids_of(parent), ids_of(child))
  }

  // No difference of any kind goes unlisted.
  claim if has_distinct_ids(parent) and has_distinct_ids(child) {
    result.is_empty() == (parent == child)
  }

  var changes = child.filter_map(sentence => change_to(sentence, parent))
  for sentence in parent {
    if not contains_id(child, sentence.id) { changes.push(:dropped(sentence)) }
  }

  proof same_ids_same_letter(parent, child)
  if differ_in_order(parent, child) { changes.push(:reordered) }
  changes
}

// Whether the sentences that both letters have stand in different orders.
pub fn differ_in_order(letter: [Sentence], other: [Sentence]) -> Bool {
  claim if has_distinct_ids(letter) and has_distinct_ids(other) {
    result == has_swapped_pair(ids_of(letter), ids_of(other))
  }

  proof shared_ids_show_swaps(ids_of(letter), ids_of(other))
  shared_ids(letter, other) != shared_ids(other, letter)
}

fn change_to(sentence: Sentence, parent: [Sentence]) -> Change? {
  if parent.has(sentence) { return none }
  before = find_by_id(parent, sentence.id) else return :added(sentence)
  :reworded(before, sentence)
}

// The sentences that both letters have, in the first one's order.
fn shared_ids(letter: [Sentence], other: [Sentence]) -> List<SentenceId> {
  claim result == shared(ids_of(letter), ids_of(other)) by {
    filter_same(ids_of(letter), id => contains_id(other, id), id => ids_of(other).has(id))
  }

  letter.map(sentence => sentence.id).filter(id => contains_id(other, id))
}

pub spec fn ids_of(letter: [Sentence]) -> List<SentenceId> { letter.map(sentence => sentence.id) }

// Some id comes before another in one list, and after it in the other.
pub spec fn has_swapped_pair(ids: [SentenceId], others: [SentenceId]) -> Bool {
  any first in ids {
    any second in ids {
      comes_before(ids, first, second) and comes_before(others, second, first)
    }
  }
}

spec fn comes_before(ids: [SentenceId], first: SentenceId, second: SentenceId) -> Bool {
  any later in 0..ids.size {
    ids[later] == second and any earlier in 0..later { ids[earlier] == first }
  }
}

spec fn writes(change: Change, sentence: Sentence) -> Bool {
  match change {
    :added(after) | :reworded(_, after) => after == sentence
    :dropped(_) | :reordered => false
  }
}

spec fn is_real(change: Change, parent: [Sentence], child: [Sentence]) -> Bool {
  match change {
    :added(sentence) => child.has(sentence) and not has_id(parent, sentence.id)
    :dropped(sentence) => parent.has(sentence) and not has_id(child, sentence.id)
    :reworded(before, after) =>
      before.id == after.id and parent.has(before) and child.has(after) and not parent.has(after)
    :reordered => parent != child
  }
}
