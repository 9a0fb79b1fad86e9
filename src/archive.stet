// Every copy that was ever posted, with its parent and its copyist. This answers "who changed it?".
import ./changes { Change }
import ./sentence { Sentence, SentenceId, has_id, has_sound_ids, is_older_than }
import ./town { PersonId }

part proofs/archive

pub type Hand = player | townsperson(PersonId)

// Why a townsperson changed a sentence.
pub table Motive | deed: Str {
  lost_patience  | "ran out of patience, and shortened it"
  thought_wordy  | "thought it wordy, and shortened it"
  skipped        | "found it dull, and skipped it"
  testified      | "had a stroke of luck, and added it"
  believed       | "believes it, and added it"
  wished         | "put in their own heart's desire"
  exaggerated    | "improved it in the telling"
  feared         | "took fright, and made it more dire"
  softened       | "thought it too cruel, and softened it"
  economized     | "thought of the postage"
  hallowed       | "felt sure that a saint was meant"
  localized      | "felt sure that it happened here"
  doubted        | "didn't believe a word, and struck it out"
  misread        | "couldn't make out the handwriting"
}

// A copy's position in the archive.
pub type CopyId = Size

pub data Letter {
  parent: CopyId?,
  copyist: Hand,
  day: Int,
  sentences: List<Sentence>,
  motives: Map<SentenceId, Motive> = Map(),
}

// One change, and the copy that it first appeared in.
pub data Credit { copy_id: CopyId, copyist: Hand, change: Change }

pub type Archive { pub readonly copies: List<Letter> }
  // A parent is always older than its copy, so every line of descent ends at an original.
  claim every id, letter in @copies {
    if letter.parent is some(parent) { parent < id }
  }

  // No two sentences of a copy share an id, and a new one's id has the copy's own generation.
  claim every id, letter in @copies {
    has_sound_ids(letter.sentences, sentences_in(@copies, letter.parent), generation(@copies, id))
      and is_older_than(letter.sentences, generation(@copies, id) + 1)
  }

// How many copies come before this one in its line of descent.
pub spec fn generation(copies: [Letter], id: Int) -> Int {
  decreases id
  claim result >= 0

  if 0 <= id < copies.size and copies[id].parent is some(parent) and parent < id {
    generation(copies, parent) + 1
  } else {
    0
  }
}

// The last letter of the player's in this one's line of descent, or else its original.
pub spec fn source_of(copies: [Letter], id: Int) -> Int {
  decreases id
  claim if id >= 0 { 0 <= result <= id }

  if 0 <= id < copies.size
      and copies[id].copyist is not :player
      and copies[id].parent is some(parent)
      and parent < id {
    source_of(copies, parent)
  } else {
    id
  }
}

// A copy counts as its own ancestor.
pub spec fn descends_from(copies: [Letter], id: Int, ancestor: Int) -> Bool {
  decreases id
  claim if result and id != ancestor {
    ancestor < id and generation(copies, ancestor) < generation(copies, id)
  }

  id == ancestor
    or (0 <= id < copies.size
      and copies[id].parent is some(parent)
      and parent < id
      and descends_from(copies, parent, ancestor))
}

// How many townspeople have copied it since its source.
pub spec fn hands_since_source(copies: [Letter], id: Int) -> Int {
  generation(copies, id) - generation(copies, source_of(copies, id))
}

pub spec fn generation_after(copies: [Letter], parent: CopyId?) -> Int {
  if parent is some(id) { generation(copies, id) + 1 } else { 0 }
}

pub spec fn sentences_in(copies: [Letter], id: CopyId?) -> [Sentence] {
  if id is some(known) and known < copies.size { copies[known].sentences } else { [] }
}

pub fn Archive.new() -> Archive { Archive { copies: [] } }

// This is the only way to change an archive.
pub fn Archive.file(edit self, take letter: Letter) -> CopyId {
  require if letter.parent is some(parent) { parent < @copies.size }
  proved require has_sound_ids(
    letter.sentences,
    sentences_in(@copies, letter.parent),
    generation_after(@copies, letter.parent),
  )

  // The copies that were posted before stay as they were.
  claim identical(@copies, old @copies + [old letter])
  claim result == old @copies.size

  @copies.push(letter)
  @copies.size - 1
}

// The copy, its parent, and so on back to the original.
pub fn Archive.ancestry(self, id: CopyId) -> List<CopyId> {
  require id < @copies.size

  claim result.size > 0 and result[0] == id
  claim every ancestor in result { ancestor < @copies.size }
  claim every at in 1..result.size { @copies[result[at - 1]].parent == result[at] }
  claim @copies[result[result.size - 1]].parent is none
  claim every at, ancestor in result { generation(@copies, ancestor) == result.size - 1 - at }
  claim every other: CopyId { result.has(other) == descends_from(@copies, id, other) }

  var line: List<CopyId> = [id], oldest = id
  while @copies[oldest].parent is some(parent) {
    invariant line.last() == oldest
    invariant every other: CopyId {
      descends_from(@copies, id, other)
        == (line.has(other) or descends_from(@copies, oldest, other))
    }

    line.push(parent)
    oldest = parent
  }

  line
}

// A copy counts as its own ancestor, and descent runs through the player's revisions.
pub fn Archive.last_common_ancestor(self, first: CopyId, second: CopyId) -> CopyId? {
  require first < @copies.size, second < @copies.size

  // The ancestors that they share are just this one and its own.
  claim every other: CopyId {
    (descends_from(@copies, first, other) and descends_from(@copies, second, other))
      == (result is some(last) and descends_from(@copies, last, other))
  }

  // The newer of two copies can't be the other's ancestor.
  var ours = first, theirs = second
  while ours != theirs {
    invariant every other: CopyId {
      (descends_from(@copies, first, other) and descends_from(@copies, second, other))
        == (descends_from(@copies, ours, other) and descends_from(@copies, theirs, other))
    }

    if ours > theirs {
      ours = try @copies[ours].parent
    } else {
      theirs = try @copies[theirs].parent
    }
  }

  ours
}

// A new sentence can't be taken for one that was lost on the way, and given that one's history.
pub proof fn ids_are_never_reused(archive: Archive, id: CopyId, sentence: Sentence) {
  require id < archive.copies.size, archive.copies[id].sentences.has(sentence)
  require not has_id(sentences_in(archive.copies, archive.copies[id].parent), sentence.id)

  claim every ancestor in archive.ancestry(id) {
    ancestor == id or not has_id(archive.copies[ancestor].sentences, sentence.id)
  }
}

// A sentence with the id of one of an ancestor's was handed down from it, through every copy
// between.
pub proof fn shared_ids_were_handed_down(
  archive: Archive,
  id: CopyId,
  ancestor: CopyId,
  subject: SentenceId,
) {
  require id < archive.copies.size, descends_from(archive.copies, id, ancestor)
  require has_id(archive.copies[ancestor].sentences, subject),
    has_id(archive.copies[id].sentences, subject)

  decreases id
  claim every at in ancestor..=id {
    if descends_from(archive.copies, id, at) { has_id(archive.copies[at].sentences, subject) }
  }

  if id != ancestor and archive.copies[id].parent is some(parent) {
    shared_ids_were_handed_down(archive, parent, ancestor, subject)
  }
}

// The generation that a copy of this one would belong to. An original's is 0.
pub fn Archive.next_generation(self, parent: CopyId?) -> Int {
  claim result == generation_after(@copies, parent)

  if parent is some(id) { @ancestry(id).size } else { 0 }
}

// The last letter of the player's that this one descends from, and how many have copied it since.
pub fn Archive.source(self, id: CopyId) -> (CopyId, Int) {
  claim result.0 == source_of(@copies, id) and result.1 == hands_since_source(@copies, id)
  claim result.0 < @copies.size and @copies[result.0].copyist is :player

  line = @ancestry(id)
  hands = line.find_where(ancestor => @copies[ancestor].copyist is :player)
    else panic("only the player writes originals")
  prove every at in 0..=hands { source_of(@copies, line[at]) == source_of(@copies, id) }
  (line[hands], hands)
}

// The source of every copy, found in one pass.
pub fn Archive.sources(self) -> List<CopyId> {
  claim result.size == @copies.size
  claim every id, source in result { source == source_of(@copies, id) }

  var sources = List<CopyId>()
  for id, letter in @copies {
    sources.push(
      if letter.copyist is not :player and letter.parent is some(parent) {
        sources[parent]
      } else {
        id
      }
    )
  }

  sources
}

pub fn Archive.sentences_of(self, id: CopyId?) -> List<Sentence> {
  if id is some(known) { @copies[known].sentences } else { [] }
}

// How a copy differs from its parent. All of an original is new.
pub fn Archive.changes_in(self, id: CopyId) -> List<Change> {
  require id < @copies.size

  claim result == changes.between(sentences_in(@copies, @copies[id].parent), @copies[id].sentences)
  claim result.is_empty() == (@copies[id].sentences == sentences_in(@copies, @copies[id].parent))

  changes.between(@sentences_of(@copies[id].parent), @copies[id].sentences)
}

// Every change on the way to this copy, oldest first.
pub fn Archive.credits(self, id: CopyId) -> List<Credit> {
  require id < @copies.size

  // Every change in every ancestor is credited to that ancestor's copyist.
  claim every copy_id in @ancestry(id) { @changes_in(copy_id) returns _ }
  claim every copy_id in @ancestry(id) {
    every change in @changes_in(copy_id) {
      result.has(Credit { copy_id, copyist: @copies[copy_id].copyist, change })
    }
  }

  // Nobody is credited with anything else.
  claim every credit in result {
    @ancestry(id).has(credit.copy_id)
      and credit.copyist == @copies[credit.copy_id].copyist
      and @changes_in(credit.copy_id).has(credit.change)
  }

  var credits = List<Credit>()
  for copy_id in reverse @ancestry(id) {
    copyist = @copies[copy_id].copyist
    credits.append(@changes_in(copy_id).map(change => Credit { copy_id, copyist, change }))
  }

  credits
}

// The player gives no reasons.
pub fn Archive.motive(self, credit: Credit) -> Motive? {
  @copies[credit.copy_id].motives.get(try credit.change.subject())
}
