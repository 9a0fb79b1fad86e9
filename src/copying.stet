// What a townsperson does to a letter as they copy it out.
import random { Rng }
import ./archive { Motive }
import ./luck { Luck }
import ./quirks
import ./reading { Reader }
import ./sentence {
  Phrase, Sentence, SentenceId, has_distinct_ids, has_id, has_sound_ids, is_older_than, word_count,
  wording,
}
import ./town { Temper }

part proofs/copying

pub data Copyist {
  reader: Reader,
  diary: List<Luck>,  // All the luck that they've had so far.
  arrived: Int,       // The day that the letter came.
}

pub data Transcript { sentences: List<Sentence>, motives: Map<SentenceId, Motive> }

// A copyist adds at most one testimonial and one postscript, so each has a fixed serial in its id.
// The generation tells them from those that earlier copyists added.
const testimonial_serial = 0
const postscript_serial = 1

type Trim = keep | shorten | skip

// `generation` is the new copy's.
pub fn copy_out(
  copyist: Copyist,
  letter: [Sentence],
  generation: Int,
  edit rng: Rng,
) -> Transcript {
  // Each sentence was handed down, or is a testimonial to the copyist's own luck, or a postscript.
  claim every written in result.sentences {
    is_handed_down(written, letter) or is_own_addition(written, copyist, generation)
  }

  // Someone who has had luck lately does testify.
  claim if any stroke in copyist.diary { stroke.day >= copyist.arrived - 7 } {
    any written in result.sentences {
      written.kind is :testimonial and is_own_addition(written, copyist, generation)
    }
  }

  // A sentence that's handed down is either untouched, or reads differently on the page.
  claim if has_distinct_ids(letter) and is_older_than(letter, generation) {
    every written in result.sentences {
      every received in letter {
        if received.id == written.id { written == received or written.text() != received.text() }
      }
    }
  }

  claim gives_true_reasons(result.motives, letter, copyist.reader.person.patience)

  // Nobody leaves out a sentence that asks for copies, for any reason.
  claim every sentence in letter {
    if reading.asks_for_copies(sentence.text()) { has_id(result.sentences, sentence.id) }
  }

  claim if has_distinct_ids(letter) and is_older_than(letter, generation) {
    has_sound_ids(result.sentences, letter, generation)
  }

  var sentences = List<Sentence>(), motives = Map<SentenceId, Motive>()
  is_too_long = wording(letter).sum(text => word_count(text)) > copyist.reader.person.patience
  trims = plan_trims(copyist.reader, letter, edit rng)
  for at, sentence in letter {
    invariant every written in sentences { has_id(letter[..at], written.id) }
    invariant if has_distinct_ids(letter) { has_distinct_ids(sentences) }
    invariant gives_true_reasons(motives, letter, copyist.reader.person.patience)
    invariant every done in letter[..at] {
      if reading.asks_for_copies(done.text()) { has_id(sentences, done.id) }
    }

    match trims[at] {
      :skip => motives[sentence.id] = :skipped
      :shorten => {
        sentences.push(Sentence { ..sentence, phrases: sentence.gist() })
        motives[sentence.id] = if is_too_long { :lost_patience } else { :thought_wordy }
      }
      // Retelling a testimonial would make it tell of luck that nobody had.
      :keep if sentence.kind is :testimonial => sentences.push(sentence)
      :keep => match quirks.retell(copyist.reader.person, sentence, edit rng) {
        none => sentences.push(sentence)
        // Even a skeptic leaves in what they're busy obeying.
        some(:struck_out(_)) if reading.asks_for_copies(sentence.text()) => sentences.push(sentence)
        some(:struck_out(motive)) => motives[sentence.id] = motive
        some(:reworded(phrases, motive)) => {
          sentences.push(Sentence { ..sentence, phrases })
          motives[sentence.id] = motive
        }
      }
    }
  }

  if luck.coincidence(copyist.diary, copyist.arrived) is some(stroke) {
    id = SentenceId { generation, serial: testimonial_serial }
    phrases = luck.testimony(copyist.reader.person, stroke, copyist.arrived)
    sentences.insert(place_for_testimonial(sentences), Sentence { id, kind: :testimonial, phrases })
    motives[id] = :testified
  }

  prove if has_distinct_ids(letter) and is_older_than(letter, generation) {
    has_distinct_ids(sentences)
      and not has_id(sentences, SentenceId { generation, serial: postscript_serial })
  }

  if postscript(copyist.reader, letter, generation, edit rng) is some(charm) {
    motives[charm.id] = :believed
    sentences.push(charm)
  }

  Transcript { sentences, motives }
}

fn postscript(reader: Reader, letter: [Sentence], generation: Int, edit rng: Rng) -> Sentence? {
  if not rng.chance(0.15) { return none }
  belief = town.pick(edit rng, quirks.postscripts(reader.person.temper))
  id = SentenceId { generation, serial: postscript_serial }
  charm = Sentence { id, kind: :charm, phrases: [:fixed("P.S. {belief}")] }
  if letter.any(sentence => sentence.phrases == charm.phrases) { none } else { charm }
}

// A sentence keeps its kind, and a testimonial keeps its words too, with or without its asides.
pub spec fn is_handed_down(written: Sentence, letter: [Sentence]) -> Bool {
  any received in letter {
    received.id == written.id
      and received.kind == written.kind
      and (received.kind is not :testimonial
        or written.phrases == received.phrases
        or written.phrases == received.phrases.filter(phrase => phrase is not :aside(_)))
  }
}

// Nobody is said to run out of patience with a letter that was within it, or to have only thought
// it wordy when it wasn't.
spec fn gives_true_reasons(
  motives: Map<SentenceId, Motive>,
  letter: [Sentence],
  patience: Int,
) -> Bool {
  every _, motive in motives {
    if motive is :lost_patience | :thought_wordy {
      (motive is :lost_patience) == (words_in(letter) > patience)
    }
  }
}

spec fn words_in(letter: [Sentence]) -> Int { wording(letter).sum(text => word_count(text)) }

spec fn is_own_addition(written: Sentence, copyist: Copyist, generation: Int) -> Bool {
  person = copyist.reader.person
  written.id.generation == generation and match written.kind {
    :testimonial => any stroke in copyist.diary {
      luck.tells_of(written.phrases, person, stroke, copyist.arrived)
    }
    :charm => is_postscript(written.phrases, person.temper)
    else => false
  }
}

pub spec fn is_postscript(phrases: [Phrase], temper: Temper) -> Bool {
  phrases is [:fixed(text)]
    and any belief in quirks.postscripts(temper) { text == "P.S. " + belief }
}

// It goes with the other good news.
fn place_for_testimonial(letter: [Sentence]) -> Size {
  last = letter.find_last_where(sentence => sentence.kind is :promise | :testimonial)
  if last is some(at) { at + 1 } else { letter.size }
}

// Cuts what's dullest to this reader until the letter fits their patience. Even a patient one
// sometimes drops a flourish. Nobody skips an instruction, since they're busy obeying it.
fn plan_trims(reader: Reader, letter: [Sentence], edit rng: Rng) -> List<Trim> {
  // However it's trimmed, a sentence that asked for copies still does.
  claim result.size == letter.size
  claim every at, sentence in letter {
    if reading.asks_for_copies(sentence.text()) {
      result[at] is :keep
        or (result[at] is :shorten and reading.asks_for_copies(short_text(sentence)))
    }
  }

  claim every at, sentence in letter {
    if result[at] is :shorten { short_text(sentence) != sentence.text() }
  }

  // Nobody skips a sentence while keeping a duller one that asks for nothing.
  claim every at, sentence in letter {
    every other_at, other in letter {
      if result[at] is :skip and is_better_skipped(reader, other.text(), sentence.text()) {
        result[other_at] is :skip
      }
    }
  }

  texts = letter.map(sentence => sentence.text())
  interests = texts.map(text => reading.interest(reader, text))
  var dullest_first = List.filled_by(letter.size, at => at)
  rng.shuffle(edit dullest_first)
  dullest_first.sort_by_int(at => interests[at])

  var trims = List.filled(letter.size, Trim.keep)
  var excess = texts.sum(text => word_count(text)) - reader.person.patience
  var reconsidered = 0  // How many of the dullest have had a second look.
  for rank, at in dullest_first {
    invariant is_trimmed_in_order(dullest_first, trims, texts, rank, reconsidered, excess)
    invariant skips_only_the_dullest(dullest_first, trims, interests, reconsidered)

    words = word_count(texts[at])
    short = short_text(letter[at])
    saving = words - word_count(short)
    if saving > 0
        and rng.chance(if excess > 0 { 0.7 } else { 0.03 })
        and not loses_request(texts[at], short) {
      trims[at] = :shorten
      excess -= saving
    } else if excess > 0 and not reading.asks_for_copies(texts[at]) {
      // Any duller sentences that were only shortened go first.
      while excess > 0 and interests[dullest_first[reconsidered]] < interests[at] {
        invariant is_trimmed_in_order(dullest_first, trims, texts, rank, reconsidered, excess)

        duller = dullest_first[reconsidered]
        reconsidered += 1
        if trims[duller] is :shorten and not reading.asks_for_copies(texts[duller]) {
          trims[duller] = :skip
          excess -= word_count(short_text(letter[duller]))
        }
      }

      if excess > 0 {
        trims[at] = :skip
        excess -= words
      }
    }
  }

  trims
}

spec fn is_better_skipped(reader: Reader, text: Text, than: Text) -> Bool {
  reading.interest(reader, text) < reading.interest(reader, than)
    and not reading.asks_for_copies(text)
}

fn short_text(sentence: Sentence) -> Text {
  Sentence { ..sentence, phrases: sentence.gist() }.text()
}

// In the player's own words, the afterthought may be the instruction: "Be quick, and send it on".
fn loses_request(whole: Str, short: Str) -> Bool {
  reading.asks_for_copies(whole) and not reading.asks_for_copies(short)
}
