// How two related copies differ, and who made them differ.
import ./archive { Archive, CopyId, Credit, Hand, Letter, descends_from, sentences_in }
import ./changes { has_swapped_pair, ids_of }
import ./sentence { Sentence, SentenceId, contains_id, find_by_id, has_distinct_ids, has_id }

part comparison_rules, proofs/comparison

// What one of the two copies has of a sentence.
pub type Fate = written(Sentence) | lost | not_in_branch

// `hands` has an entry for each change to the sentence since the common ancestor, oldest first.
pub data Side { fate: Fate, hands: List<Hand> }

pub data Difference { a: Side, b: Side }

pub data Comparison {
  ancestor: CopyId,
  alike: Int,
  differences: List<Difference>,  // A's sentences in order, and then the rest of B's.
  is_reordered: Bool,
}

// One of the two copies, and how it came from their common ancestor.
data Branch {
  sentences: List<Sentence>,

  // Only these can be paired. Cousins may have given one id to different sentences since.
  inherited: List<Sentence>,
  credits: List<Credit>,
}

// There's no comparison if they have no ancestor in common.
pub fn compare(archive: Archive, a: CopyId, b: CopyId) -> Comparison? {
  claim result?.ancestor == archive.last_common_ancestor(a, b)
  claim if result is some(found) { leaves_nothing_out(found, archive.copies, a, b) }
  claim if result is some(found) {
    every difference in found.differences {
      is_true_difference(difference, archive.copies, found.ancestor, a, b)
    }
  }

  claim if result is some(found) {
    found.is_reordered == has_swapped_pair(
      ids_of(from_ancestor(archive.copies, found.ancestor, a)),
      ids_of(from_ancestor(archive.copies, found.ancestor, b)),
    )
  }

  ancestor = try archive.last_common_ancestor(a, b)
  ours = branch(archive, ancestor, a)
  theirs = branch(archive, ancestor, b)

  var differences = List<Difference>(), alike = 0
  for at, sentence in ours.sentences {
    invariant alike
      == ours.sentences[..at].count(done => is_alike(done, theirs.sentences, theirs.inherited))
    invariant every done in ours.sentences[..at] {
      is_alike(done, theirs.sentences, theirs.inherited)
        or differences.any(shown => shown.a.fate == :written(done))
    }

    invariant every done in ours.sentences[..at] {
      every partner in theirs.sentences {
        if partner.id == done.id
            and has_id(theirs.inherited, done.id)
            and partner.text() != done.text() {
          differences.any(shown => shown.b.fate == :written(partner))
        }
      }
    }

    invariant every shown in differences {
      is_true_difference(shown, archive.copies, ancestor, a, b)
    }

    other = theirs.counterpart(sentence.id)
    if other.fate is :written(partner) and partner.text() == sentence.text() {
      alike += 1
    } else {
      differences.push(Difference { a: ours.side(sentence), b: other })
    }
  }

  spec of_ours = differences
  for at, sentence in theirs.sentences {
    invariant of_ours.is_prefix_of(differences)
    invariant every done in theirs.sentences[..at] {
      is_alike(done, ours.sentences, ours.inherited)
        or differences.any(shown => shown.b.fate == :written(done))
    }

    invariant every shown in differences {
      is_true_difference(shown, archive.copies, ancestor, a, b)
    }

    other = ours.counterpart(sentence.id)
    if other.fate is not :written(_) {
      differences.push(Difference { a: other, b: theirs.side(sentence) })
    }
  }

  is_reordered = changes.differ_in_order(ours.handed_down(), theirs.handed_down())
  Comparison { ancestor, alike, differences, is_reordered }
}

fn branch(archive: Archive, ancestor: CopyId, id: CopyId) -> Branch {
  require id < archive.copies.size

  claim result.sentences == sentences_in(archive.copies, id) and has_distinct_ids(result.sentences)
  claim result.inherited == sentences_in(archive.copies, ancestor)
  claim every subject: SentenceId {
    names_its_changers(result.hands(subject), subject, archive.copies, ancestor, id)
  } by {
    credits_show_changes(archive, id, subject)
  }

  Branch {
    sentences: archive.copies[id].sentences,
    inherited: archive.copies[ancestor].sentences,
    credits: archive.credits(id).filter(credit => credit.copy_id > ancestor),
  }
}

fn Branch.inherits(self, id: SentenceId) -> Bool { contains_id(@inherited, id) }

fn Branch.handed_down(self) -> List<Sentence> {
  claim result == @sentences.filter(sentence => has_id(@inherited, sentence.id))
  claim if has_distinct_ids(@sentences) { has_distinct_ids(result) }

  @sentences.filter(sentence => @inherits(sentence.id))
}

// For one of this branch's own sentences.
fn Branch.side(self, sentence: Sentence) -> Side {
  Side { fate: :written(sentence), hands: @hands(sentence.id) }
}

// For one of the other branch's.
fn Branch.counterpart(self, id: SentenceId) -> Side {
  if not @inherits(id) { return Side { fate: :not_in_branch, hands: [] } }
  partner = find_by_id(@sentences, id) else return Side { fate: :lost, hands: @hands(id) }
  @side(partner)
}

fn Branch.hands(self, id: SentenceId) -> List<Hand> {
  claim every hand: Hand {
    result.has(hand)
      == any credit in @credits { credit.copyist == hand and credit.change.subject() == id }
  }

  @credits.filter(credit => credit.change.subject() == id).map(credit => credit.copyist)
}
