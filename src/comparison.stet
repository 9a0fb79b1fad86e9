// How two related copies differ, and who made them differ.
import ./archive { Archive, CopyId, Credit, Hand }
import ./changes
import ./sentence { Sentence, SentenceId }

// What one of the two copies has of a sentence.
pub type Fate = written(Sentence) | lost | not_in_branch

// `hands` has an entry for each change to the sentence since the common ancestor, oldest first.
pub data Side { fate: Fate, hands: List<Hand> }

pub data Difference { a: Side, b: Side }

pub data Comparison {
  ancestor: CopyId,
  alike: Int,
  differences: List<Difference>,  // A's sentences in order, and then the rest of B's.
  is_reordered: Bool,
}

// One of the two copies, and how it came from their common ancestor.
data Branch {
  sentences: List<Sentence>,

  // Only these can be paired. Cousins may have given one id to different sentences since.
  inherited: List<Sentence>,
  credits: List<Credit>,
}

// There's no comparison if they have no ancestor in common.
pub fn compare(archive: Archive, a: CopyId, b: CopyId) -> Comparison? {
  ancestor = try archive.last_common_ancestor(a, b)
  ours = branch(archive, ancestor, a)
  theirs = branch(archive, ancestor, b)

  var differences = List<Difference>(), alike = 0
  for sentence in ours.sentences {
    other = theirs.counterpart(sentence.id)
    if other.fate is :written(partner) and partner.text() == sentence.text() {
      alike += 1
    } else {
      differences.push(Difference { a: ours.side(sentence), b: other })
    }
  }

  for sentence in theirs.sentences {
    other = ours.counterpart(sentence.id)
    if other.fate is not :written(_) {
      differences.push(Difference { a: other, b: theirs.side(sentence) })
    }
  }

  is_reordered = changes.differ_in_order(ours.handed_down(), theirs.handed_down())
  Comparison { ancestor, alike, differences, is_reordered }
}

fn branch(archive: Archive, ancestor: CopyId, id: CopyId) -> Branch {
  Branch {
    sentences: archive.copies[id].sentences,
    inherited: archive.copies[ancestor].sentences,
    credits: archive.credits(id).filter(credit => credit.copy_id > ancestor),
  }
}

fn Branch.inherits(self, id: SentenceId) -> Bool { @inherited.any(sentence => sentence.id == id) }

fn Branch.handed_down(self) -> List<Sentence> {
  @sentences.filter(sentence => @inherits(sentence.id))
}

// For one of this branch's own sentences.
fn Branch.side(self, sentence: Sentence) -> Side {
  Side { fate: :written(sentence), hands: @hands(sentence.id) }
}

// For one of the other branch's.
fn Branch.counterpart(self, id: SentenceId) -> Side {
  if not @inherits(id) { return Side { fate: :not_in_branch, hands: [] } }
  partner = @sentences.first_where(sentence => sentence.id == id)
    else return Side { fate: :lost, hands: @hands(id) }
  @side(partner)
}

fn Branch.hands(self, id: SentenceId) -> List<Hand> {
  @credits.filter(credit => credit.change.subject() == id).map(credit => credit.copyist)
}
