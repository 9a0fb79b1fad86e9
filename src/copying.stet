// What a townsperson does to a letter as they copy it out.
import random { Rng }
import ./archive { Motive }
import ./luck { Luck }
import ./quirks { Retelling }
import ./reading { Reader }
import ./requests { asks_for_copies }
import ./sentence {
  Phrase, Sentence, SentenceId, has_distinct_ids, has_id, has_sound_ids, is_older_than,
}
import ./town { Person, Temper }
import ./trimming { Trim, plan_trims, words_in }

pub data Copyist {
  reader: Reader,
  diary: List<Luck>,  // All the luck that they've had so far.
  arrived: Int,       // The day that the letter came.
}

pub data Transcript { sentences: List<Sentence>, motives: Map<SentenceId, Motive> }

// A copyist adds at most one testimonial and one postscript, so each has a fixed serial in its id.
// The generation tells them from those that earlier copyists added.
const testimonial_serial = 0
const postscript_serial = 1

// `generation` is the new copy's.
pub fn copy_out(
  copyist: Copyist,
  letter: [Sentence],
  generation: Int,
  edit rng: Rng,
) -> Transcript {
  // Each sentence was handed down, or is a testimonial to the copyist's own luck, or a postscript.
  claim every written in result.sentences {
    is_handed_down(written, letter) or is_own_addition(written, copyist, generation)
  }

  // Someone who has had luck lately does testify.
  claim if any stroke in copyist.diary { stroke.day >= copyist.arrived - 7 } {
    any written in result.sentences {
      written.kind is :testimonial and is_own_addition(written, copyist, generation)
    }
  }

  // A sentence that's handed down is either untouched, or reads differently on the page.
  claim if has_distinct_ids(letter) and is_older_than(letter, generation) {
    every written in result.sentences {
      every received in letter {
        if received.id == written.id { written == received or written.text() != received.text() }
      }
    }
  }

  claim gives_true_reasons(result.motives, letter, copyist.reader.person.patience)

  // Nobody leaves out a sentence that asks for copies, for any reason.
  claim every sentence in letter {
    if asks_for_copies(sentence.text()) { has_id(result.sentences, sentence.id) }
  }

  claim if has_distinct_ids(letter) and is_older_than(letter, generation) {
    has_sound_ids(result.sentences, letter, generation)
  }

  var transcript = hand_down(copyist.reader, letter, edit rng)
  if testimonial(copyist, generation) is some(sworn) {
    transcript.motives[sworn.id] = :testified
    transcript.sentences.insert(place_for_testimonial(transcript.sentences), sworn)
  }

  prove if has_distinct_ids(letter) and is_older_than(letter, generation) {
    has_distinct_ids(transcript.sentences)
      and not has_id(transcript.sentences, SentenceId { generation, serial: postscript_serial })
  }

  if postscript(copyist.reader, letter, generation, edit rng) is some(charm) {
    transcript.motives[charm.id] = :believed
    transcript.sentences.push(charm)
  }

  transcript
}

// What's left of the letter's own sentences, before the copyist adds any.
fn hand_down(reader: Reader, letter: [Sentence], edit rng: Rng) -> Transcript {
  claim every written in result.sentences { is_handed_down(written, letter) }
  claim gives_true_reasons(result.motives, letter, reader.person.patience)
  claim every sentence in letter {
    if asks_for_copies(sentence.text()) { has_id(result.sentences, sentence.id) }
  }

  claim if has_distinct_ids(letter) { has_distinct_ids(result.sentences) }
  claim if has_distinct_ids(letter) {
    every written in result.sentences {
      every received in letter {
        if received.id == written.id { written == received or written.text() != received.text() }
      }
    }
  }

  var sentences = List<Sentence>(), motives = Map<SentenceId, Motive>()
  trims = plan_trims(reader, letter, edit rng)
  for at, sentence in letter {
    invariant every written in sentences { has_id(letter[..at], written.id) }
    invariant if has_distinct_ids(letter) { has_distinct_ids(sentences) }
    invariant gives_true_reasons(motives, letter, reader.person.patience)
    invariant every done in letter[..at] {
      if asks_for_copies(done.text()) { has_id(sentences, done.id) }
    }

    match change_for(reader.person, sentence, trims[at], edit rng) {
      none => sentences.push(sentence)
      some(:struck_out(motive)) => motives[sentence.id] = motive
      some(:reworded(phrases, motive)) => {
        sentences.push(Sentence { ..sentence, phrases })
        motives[sentence.id] = motive
      }
    }
  }

  Transcript { sentences, motives }
}

// A sentence is trimmed or retold, but never both. This is none if it's copied faithfully.
fn change_for(person: Person, sentence: Sentence, trim: Trim, edit rng: Rng) -> Retelling? {
  match trim {
    :skip => :struck_out(:skipped)
    :shorten(motive) => :reworded(sentence.gist(), motive)
    // Retelling a testimonial would make it tell of luck that nobody had.
    :keep if sentence.kind is :testimonial => none
    :keep => match quirks.retell(person, sentence, edit rng) {
      // Even a skeptic leaves in what they're busy obeying.
      some(:struck_out(_)) if asks_for_copies(sentence.text()) => none
      retelling => retelling
    }
  }
}

fn testimonial(copyist: Copyist, generation: Int) -> Sentence? {
  stroke = try luck.coincidence(copyist.diary, copyist.arrived)
  Sentence {
    id: SentenceId { generation, serial: testimonial_serial },
    kind: :testimonial,
    phrases: luck.testimony(copyist.reader.person, stroke, copyist.arrived),
  }
}

fn postscript(reader: Reader, letter: [Sentence], generation: Int, edit rng: Rng) -> Sentence? {
  if not rng.chance(0.15) { return none }
  belief = town.pick(edit rng, quirks.postscripts(reader.person.temper))
  id = SentenceId { generation, serial: postscript_serial }
  charm = Sentence { id, kind: :charm, phrases: [:fixed("P.S. {belief}")] }
  if letter.any(sentence => sentence.phrases == charm.phrases) { none } else { charm }
}

// A sentence keeps its kind, and a testimonial keeps its words too, with or without its asides.
pub spec fn is_handed_down(written: Sentence, letter: [Sentence]) -> Bool {
  any received in letter {
    received.id == written.id
      and received.kind == written.kind
      and (received.kind is not :testimonial
        or written.phrases == received.phrases
        or written.phrases == received.phrases.filter(phrase => phrase is not :aside(_)))
  }
}

// Nobody is said to run out of patience with a letter that was within it, or to have only thought
// it wordy when it wasn't.
spec fn gives_true_reasons(
  motives: Map<SentenceId, Motive>,
  letter: [Sentence],
  patience: Int,
) -> Bool {
  every _, motive in motives {
    if motive is :lost_patience | :thought_wordy {
      (motive is :lost_patience) == (words_in(letter) > patience)
    }
  }
}

spec fn is_own_addition(written: Sentence, copyist: Copyist, generation: Int) -> Bool {
  person = copyist.reader.person
  written.id.generation == generation and match written.kind {
    :testimonial => any stroke in copyist.diary {
      luck.tells_of(written.phrases, person, stroke, copyist.arrived)
    }
    :charm => is_postscript(written.phrases, person.temper)
    else => false
  }
}

pub spec fn is_postscript(phrases: [Phrase], temper: Temper) -> Bool {
  phrases is [:fixed(text)]
    and any belief in quirks.postscripts(temper) { text == "P.S. " + belief }
}

// It goes with the other good news.
fn place_for_testimonial(letter: [Sentence]) -> Size {
  last = letter.find_last_where(sentence => sentence.kind is :promise | :testimonial)
  if last is some(at) { at + 1 } else { letter.size }
}
