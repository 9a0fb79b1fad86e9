// The player's writing desk: the draft, and the sentence whose blanks are being filled in.
import ./archive { Archive, CopyId, Letter, generation_after, sentences_in }
import ./changes { Change }
import ./copying
import ./forms
import ./luck { Luck }
import ./page { Page }
import ./refusal { Refusal }
import ./replacement { Replacement }
import ./sentence {
  Kind, Phrase, Sentence, SentenceId, Topic, contains_id, find_by_id, has_distinct_ids, has_id,
  is_older_than, wording,
}
import ./words { ends_in_letter, last_word }

part desk_rules

// It joins the draft only when its last blank is filled.
data Unfinished { sentence: Sentence, blank: Size, replaces: Size? }

pub type Desk {
  pub readonly parent: CopyId?,
  pub readonly draft: List<Sentence>,
  pub readonly began_as: List<Text>,  // How it read before the player touched it.
  inherited: List<Sentence>,          // The parent's sentences.
  next_id: SentenceId,
  unfinished: Unfinished? = none,
}
  claim has_distinct_ids(@draft) and has_distinct_ids(@inherited)
  claim is_older_than(@inherited, @next_id.generation)
  claim every sentence in @draft { is_issued(sentence.id, @inherited, @next_id) }
  claim if @unfinished is some(unfinished) {
    is_issued(unfinished.sentence.id, @inherited, @next_id)
      and has_place(unfinished.sentence, unfinished.replaces, @draft)
  }

// Starts from a copy of the parent, or else a blank page.
pub fn Desk.new(archive: Archive, parent: CopyId?) -> Desk {
  claim result.is_set_from(archive.copies)

  next_id = SentenceId { generation: archive.next_generation(parent), serial: 0 }
  inherited = archive.sentences_of(parent)
  Desk { parent, draft: inherited, began_as: wording(inherited), inherited, next_id }
}

// For a ready-made letter, which is built at the desk but is none of the player's work.
pub fn Desk.mark_untouched(edit self) { @began_as = wording(@draft) }

pub fn Desk.is_untouched(self) -> Bool { wording(@draft) == @began_as }

pub fn Desk.add_form(edit self, form: forms.Form) {
  claim every diary: List<Luck> {
    if forms.catalog.has(form) and (old self).is_true_to(diary) { @is_true_to(diary) }
  }

  sentence = @new_sentence(form.kind, form.phrases)
  @fill_from(0, sentence, none)
}

pub fn Desk.add_own(edit self, kind: Kind, text: Str) {
  proved require not @is_asking()

  if kind is :testimonial {
    fail Refusal { message: "You can only testify to luck that you've had. Try `add t1`." }
  }

  sentence = @new_sentence(kind, forms.own_words(text))
  @draft.push(sentence)
}

// Rewrites a sentence in the player's words, or if there are none, asks for its details again.
pub fn Desk.reword(edit self, at: Size, text: Str) {
  sentence = @draft[at]
  if sentence.kind is :testimonial {
    fail Refusal {
      message: "That's how it happened. You can cut a testimonial, but not reword it.",
    }
  }

  if not text.is_empty() {
    @finish(Sentence { ..sentence, phrases: forms.own_words(text) }, at)
  } else if sentence.phrases.any(is_blank) {
    @fill_from(0, sentence, at)
  } else {
    fail Refusal { message: "It has no blanks. Rewrite it with `edit {at + 1} YOUR WORDS`." }
  }
}

// Returns how many sentences now read differently.
pub fn Desk.replace_word(edit self, wanted: Replacement) -> Int {
  proved require not @is_asking()

  claim if fails { identical(self, old self) }
  claim every diary: List<Luck> {
    if (old self).is_true_to(diary) { @is_true_to(diary) }
  }

  // No sentence is added, dropped or moved.
  claim @draft.size == old @draft.size and every at, was in old @draft { @draft[at].id == was.id }

  // Each is untouched or reads differently, so the player is never credited with a hidden change.
  claim every at, was in old @draft { is_plain_rewording(was, @draft[at], @inherited) }

  // It counts those that read differently, and is refused if there are none.
  claim if succeeds {
    result > 0 and result == count_reworded(old @draft, @draft, @draft.size)
  }

  // No sentence is passed over, unless it's a testimonial.
  claim every at, was in old @draft {
    if was.kind is not :testimonial {
      @draft[at].text() == Sentence { ..was, phrases: wanted.in_phrases(was.phrases) }.text()
    }
  }

  // The parent's testimonials keep every word.
  claim every at, was in old @draft {
    if was.kind is :testimonial and has_id(@inherited, was.id) { @draft[at] == was }
  }

  spec before = self
  var count = 0
  for at in 0..@draft.size {
    invariant identical(self, Desk { ..before, draft: @draft }) and @draft.size == before.draft.size
    invariant every later in at..@draft.size { @draft[later] == before.draft[later] }
    invariant every done in 0..at {
      is_plain_rewording(before.draft[done], @draft[done], @inherited)
    }

    invariant count == count_reworded(before.draft, @draft, at)
    invariant if count == 0 { @draft == before.draft }

    reworded = Sentence { ..@draft[at], phrases: @phrases_after(wanted, @draft[at]) }

    // Phrases can differ and read the same, as when the first word is given its capital.
    if reworded.text() == @draft[at].text() { continue }
    @finish(reworded, at)
    count += 1
  }

  if count == 0 { fail Refusal { message: "That would change nothing." } }
  count
}

// A new word could make a testimonial tell of luck that nobody had. So all that can change in one
// is the place that the player filled in, until it's sent.
fn Desk.phrases_after(self, wanted: Replacement, sentence: Sentence) -> List<Phrase> {
  if sentence.kind is not :testimonial { return wanted.in_phrases(sentence.phrases) }
  if contains_id(@inherited, sentence.id) { return sentence.phrases }
  sentence.phrases.map(phrase => match phrase {
    :detail(:place, place) => :detail(:place, wanted.in_text(place))
    else => phrase
  })
}

pub fn Desk.cut(edit self, at: Size) {
  proved require not @is_asking()

  _ = @draft.remove(at)
}

pub fn Desk.move(edit self, from: Size, to: Size) {
  proved require not @is_asking()

  sentence = @draft.remove(from)
  @draft.insert(to, sentence)
}

pub fn Desk.unsent_changes(self) -> List<Change> { changes.between(@inherited, @draft) }

pub fn Desk.is_asking(self) -> Bool { @unfinished is not none }

pub fn Desk.cancel(edit self) { @unfinished = none }

// Asks for the next blank, if there is one.
pub fn Desk.ask(self, diary: [Luck], edit page: Page) {
  unfinished = @unfinished else return
  match unfinished.sentence.phrases[unfinished.blank] {
    :detail(:luck, _) => {
      for at, stroke in diary { page.numbered(at, "I {stroke.event}.") }
      page.say("{question(:luck)} [{diary.size}]")
    }
    :detail(topic, text) => page.say("{question(topic)} [{text}]")
    :amount(unit, number) => page.say("How many {unit.many}? [{number}]")
    :fixed(_) | :aside(_) => panic("only blanks are asked for")
  }
}

table question(topic: Topic) -> Str {
  :name  => "What name?"
  :place => "What place?"
  :boon  => "What is promised?"
  :doom  => "What became of them?"
  :luck  => "Which stroke of your own luck?"
}

// Fills the blank that was asked for. An empty answer takes the suggestion.
pub fn Desk.answer(edit self, typed: Str, diary: [Luck]) {
  claim if fails { identical(self, old self) }
  claim if (old self).is_true_to(diary) { @is_true_to(diary) }

  unfinished = @unfinished else panic("only a question is answered")
  var sentence = unfinished.sentence
  sentence.phrases[unfinished.blank] = filled(sentence.phrases[unfinished.blank], typed, diary)
  @fill_from(unfinished.blank + 1, sentence, unfinished.replaces)
}

fn filled(blank: Phrase, typed: Str, diary: [Luck]) -> Phrase {
  // Whatever the player types, a luck blank gets luck that they had.
  claim if succeeds and blank is :detail(:luck, _) {
    any stroke in diary { result == :detail(:luck, stroke.event) }
  }

  match blank {
    :detail(:luck, _) => {
      at = if typed.is_empty() {
        diary.size - 1
      } else {
        refusal.position(typed, diary.size, "one")
      }

      :detail(:luck, diary[at].event)
    }
    :detail(topic, _) if not typed.is_empty() => :detail(topic, without_full_stop(typed))
    :amount(unit, _) if not typed.is_empty() => :amount(unit, refusal.positive(typed))
    else => blank
  }
}

// A full stop after a letter is the end of the answer, unless its word has others, as "D.C." does.
fn without_full_stop(typed: Str) -> Str {
  rest = typed.strip_suffix(".") else return typed
  word = last_word(rest)
  if ends_in_letter(word) and not word.has('.') { rest } else { typed }
}

fn is_blank(phrase: Phrase) -> Bool { forms.blank_name(phrase) is not none }

fn Desk.new_sentence(edit self, kind: Kind, take phrases: List<Phrase>) -> Sentence {
  id = @next_id
  @next_id.serial += 1
  Sentence { id, kind, phrases }
}

fn Desk.fill_from(edit self, start: Size, take sentence: Sentence, replaces: Size?) {
  proved require is_issued(sentence.id, @inherited, @next_id), has_place(sentence, replaces, @draft)

  if sentence.phrases[start..].find_where(is_blank) is some(offset) {
    @unfinished = Unfinished { sentence, blank: start + offset, replaces }
  } else {
    @finish(sentence, replaces)
  }
}

fn Desk.finish(edit self, take sentence: Sentence, replaces: Size?) {
  proved require is_issued(sentence.id, @inherited, @next_id), has_place(sentence, replaces, @draft)

  @unfinished = none
  at = replaces else {
    @draft.push(sentence)
    return
  }

  // Retyping the parent's own words isn't a change, though they may fall into different phrases.
  @draft[at] = match find_by_id(@inherited, sentence.id) {
    some(inherited) if inherited.text() == sentence.text() => inherited
    else => sentence
  }
}
