// Which sentences a copyist shortens or skips, and why.
import random { Rng }
import ./archive { Motive }
import ./reading { Reader }
import ./requests { asks_for_copies }
import ./sentence { Sentence, word_count, wording }

part proofs/trimming

pub type Trim = keep | shorten(Motive) | skip

// The trims that have been chosen so far.
data Plan {
  trims: List<Trim>,
  excess: Int,  // How many more words are left than the copyist has patience for.
  spares: Deque<Spare> = Deque(),  // Dullest first.
}

// A sentence that was only shortened, and asks for nothing, so it may yet be skipped.
data Spare { at: Size, words_left: Int }

// Cuts what's dullest to this reader until the letter fits their patience. Even a patient one
// sometimes drops a flourish.
pub fn plan_trims(reader: Reader, letter: [Sentence], edit rng: Rng) -> List<Trim> {
  claim result.size == letter.size

  // However it's trimmed, a sentence that asked for copies still does.
  claim every at, sentence in letter {
    if result[at] is :skip { not asks_for_copies(sentence.text()) }
  }

  claim every at, sentence in letter {
    if result[at] is :shorten(_) and asks_for_copies(sentence.text()) {
      asks_for_copies(short_text(sentence))
    }
  }

  // Shortening shows on the page, and the reason for it is true.
  claim every at, sentence in letter {
    if result[at] is :shorten(_) { short_text(sentence) != sentence.text() }
  }

  claim every trim in result {
    if trim is :shorten(motive) {
      if words_in(letter) > reader.person.patience {
        motive is :lost_patience
      } else {
        motive is :thought_wordy
      }
    }
  }

  // Nobody skips a sentence while keeping a duller one that asks for nothing.
  claim every at, sentence in letter {
    every other_at, other in letter {
      if result[at] is :skip and is_better_skipped(reader, other.text(), sentence.text()) {
        result[other_at] is :skip
      }
    }
  }

  texts = wording(letter)
  interests = texts.map(text => reading.interest(reader, text))
  var dullest_first = List.filled_by(letter.size, at => at)
  rng.shuffle(edit dullest_first)
  dullest_first.sort_by_int(at => interests[at])

  var plan = Plan {
    trims: List.filled(letter.size, Trim.keep),
    excess: texts.sum(text => word_count(text)) - reader.person.patience,
  }

  reason: Motive = if plan.fits() { :thought_wordy } else { :lost_patience }
  for rank, at in dullest_first {
    invariant plan.has_reached(rank, dullest_first, texts, interests)
    invariant plan.has_spares_in_order(interests) and plan.skips_the_dullest(texts, interests)
    invariant every spare in plan.spares { not asks_for_copies(texts[spare.at]) }

    words = word_count(texts[at])
    short = short_text(letter[at])
    saving = words - word_count(short)
    would_shorten = saving > 0 and rng.chance(if plan.fits() { 0.03 } else { 0.7 })
    if plan.fits() and not would_shorten { continue }

    if asks_for_copies(texts[at]) {
      // Nobody cuts what they're busy obeying, even if it's the flourish: "Be quick, and send it".
      if would_shorten and asks_for_copies(short) { plan.choose(at, :shorten(reason), saving) }
    } else if would_shorten {
      plan.choose(at, :shorten(reason), saving)
      plan.spares.push_back(Spare { at, words_left: words - saving })
    } else {
      plan.skip_spares_duller_than(at, interests)
      if not plan.fits() { plan.choose(at, :skip, words) }
    }
  }

  plan.trims
}

fn Plan.fits(self) -> Bool { @excess <= 0 }

fn Plan.choose(edit self, at: Size, trim: Trim, words_saved: Int) {
  @trims[at] = trim
  @excess -= words_saved
}

// The second look that a copyist takes before skipping a sentence. It stops once the letter fits.
fn Plan.skip_spares_duller_than(edit self, at: Size, interests: [Int]) {
  proved require @has_spares_in_order(interests)

  claim @has_spares_in_order(interests) and skips_dullest_spares(old self, self, interests)
  claim @excess <= 0 or every spare in @spares { interests[spare.at] >= interests[at] }

  while not @fits() and @spares.first() is some(spare) and interests[spare.at] < interests[at] {
    spec before = @spares
    @spares.pop_front()
    prove every place in 0..@spares.size { @spares[place] == before[place + 1] }
    @choose(spare.at, :skip, spare.words_left)
  }
}

fn short_text(sentence: Sentence) -> Text {
  Sentence { ..sentence, phrases: sentence.gist() }.text()
}

spec fn is_better_skipped(reader: Reader, text: Text, than: Text) -> Bool {
  reading.interest(reader, text) < reading.interest(reader, than) and not asks_for_copies(text)
}

pub spec fn words_in(letter: [Sentence]) -> Int { wording(letter).sum(text => word_count(text)) }
