// The terms of the claims about a comparison.
part of comparison

// Each sentence of either copy is shown on its own side, or else is one of a pair that's alike.
spec fn leaves_nothing_out(found: Comparison, copies: [Letter], a: CopyId, b: CopyId) -> Bool {
  inherited = sentences_in(copies, found.ancestor)
  ours = sentences_in(copies, a)
  theirs = sentences_in(copies, b)
  found.alike == ours.count(sentence => is_alike(sentence, theirs, inherited))
    and (every sentence in ours {
      is_alike(sentence, theirs, inherited)
        or any difference in found.differences { difference.a.fate == :written(sentence) }
    })
    and every sentence in theirs {
      is_alike(sentence, ours, inherited)
        or any difference in found.differences { difference.b.fate == :written(sentence) }
    }
}

spec fn is_alike(sentence: Sentence, others: [Sentence], inherited: [Sentence]) -> Bool {
  has_id(inherited, sentence.id)
    and any other in others { other.id == sentence.id and other.text() == sentence.text() }
}

// One copy has the sentence, and the other has it in other words or not at all.
spec fn is_true_difference(
  difference: Difference,
  copies: [Letter],
  ancestor: CopyId,
  a: CopyId,
  b: CopyId,
) -> Bool {
  match (difference.a.fate, difference.b.fate) {
    (:written(ours), :written(theirs)) if ours.text() == theirs.text() => false
    (:written(ours), _) => is_true_side(difference.a, ours.id, copies, ancestor, a)
      and is_true_counterpart(difference.b, ours.id, copies, ancestor, b)
    (_, :written(theirs)) => is_true_side(difference.b, theirs.id, copies, ancestor, b)
      and is_true_counterpart(difference.a, theirs.id, copies, ancestor, a)
    else => false
  }
}

// A sentence that the ancestor didn't have is on one side only, and nobody is named on the other.
spec fn is_true_counterpart(
  side: Side,
  subject: SentenceId,
  copies: [Letter],
  ancestor: CopyId,
  id: CopyId,
) -> Bool {
  if has_id(sentences_in(copies, ancestor), subject) {
    is_true_side(side, subject, copies, ancestor, id)
  } else {
    side.fate is :not_in_branch and side.hands.is_empty()
  }
}

// It's what this copy has of the sentence, and names just those who changed it since the ancestor.
spec fn is_true_side(
  side: Side,
  subject: SentenceId,
  copies: [Letter],
  ancestor: CopyId,
  id: CopyId,
) -> Bool {
  names_its_changers(side.hands, subject, copies, ancestor, id) and match side.fate {
    :written(sentence) => sentence.id == subject and sentences_in(copies, id).has(sentence)
    :lost => not has_id(sentences_in(copies, id), subject)
    :not_in_branch => false
  }
}

spec fn names_its_changers(
  hands: [Hand],
  subject: SentenceId,
  copies: [Letter],
  ancestor: CopyId,
  id: CopyId,
) -> Bool {
  every hand: Hand {
    hands.has(hand) == any at in ancestor + 1..copies.size {
      descends_from(copies, id, at)
        and copies[at].copyist == hand
        and is_changed_in(copies, at, subject)
    }
  }
}

// This copy's writer added, reworded or dropped it.
spec fn is_changed_in(copies: [Letter], id: Int, subject: SentenceId) -> Bool {
  if not 0 <= id < copies.size { return false }
  parent = sentences_in(copies, copies[id].parent)
  child = copies[id].sentences
  (any sentence in child { sentence.id == subject and not parent.has(sentence) })
    or (has_id(parent, subject) and not has_id(child, subject))
}

spec fn from_ancestor(copies: [Letter], ancestor: CopyId, id: CopyId) -> List<Sentence> {
  sentences_in(copies, id).filter(sentence => has_id(sentences_in(copies, ancestor), sentence.id))
}
