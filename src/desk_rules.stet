// The terms of the claims about the player's draft.
part of desk

// Every sentence at the desk is honest by this diary, as far as it has been filled in.
pub spec fn Desk.is_true_to(self, diary: [Luck]) -> Bool {
  is_honest_draft(@draft, @inherited, diary)
    and if @unfinished is some(unfinished) {
      is_honest(unfinished.sentence, unfinished.blank, @inherited, diary)
        and (unfinished.sentence.kind is not :testimonial
          or not has_id(@inherited, unfinished.sentence.id))
    }
}

pub spec fn is_honest_draft(draft: [Sentence], inherited: [Sentence], diary: [Luck]) -> Bool {
  every sentence in draft { is_honest(sentence, sentence.phrases.size, inherited, diary) }
}

// One of the parent's sentences keeps its kind, and a testimonial its words. A new testimonial is a
// form from the catalog, and in its first `filled` phrases, the luck comes from the diary.
spec fn is_honest(sentence: Sentence, filled: Int, inherited: [Sentence], diary: [Luck]) -> Bool {
  if has_id(inherited, sentence.id) { return copying.is_handed_down(sentence, inherited) }
  if sentence.kind is not :testimonial { return true }
  is_testimonial_form(sentence.phrases) and every at, phrase in sentence.phrases {
    if at < filled and phrase is :detail(:luck, event) {
      any stroke in diary { stroke.event == event }
    }
  }
}

spec fn is_testimonial_form(phrases: [Phrase]) -> Bool {
  any form in forms.catalog { form.kind is :testimonial and fits(phrases, form.phrases) }
}

// Only the blanks differ.
spec fn fits(phrases: [Phrase], form: [Phrase]) -> Bool {
  phrases.size == form.size and every at, phrase in phrases { fills(phrase, form[at]) }
}

spec fn fills(phrase: Phrase, blank: Phrase) -> Bool {
  match blank {
    :detail(topic, _) => phrase is :detail(given, _) and given == topic
    :amount(unit, _) => phrase is :amount(given, _) and given == unit
    :fixed(_) | :aside(_) => phrase == blank
  }
}

// A sentence that was touched reads differently. If it now reads as the parent's, it is the
// parent's.
spec fn is_plain_rewording(was: Sentence, now: Sentence, inherited: [Sentence]) -> Bool {
  now == was
    or (now.id == was.id and now.text() != was.text() and every other in inherited {
      if other.id == now.id and other.text() == now.text() { now == other }
    })
}

// How many of the first `size` sentences read differently.
spec fn count_reworded(before: [Sentence], after: [Sentence], size: Int) -> Int {
  range_list(0, size).count(at => before.get(at)?.text() != after.get(at)?.text())
}

// The desk was set from one of these copies, or from a blank page.
pub spec fn Desk.is_set_from(self, copies: [Letter]) -> Bool {
  (if @parent is some(parent) { parent < copies.size })
    and @inherited == sentences_in(copies, @parent)
    and @next_id.generation == generation_after(copies, @parent)
}

// The id came from the parent, or has been given out at this desk.
spec fn is_issued(id: SentenceId, inherited: [Sentence], next_id: SentenceId) -> Bool {
  has_id(inherited, id) or (id.generation == next_id.generation and id.serial < next_id.serial)
}

// A sentence either takes the place of one with its id, or has an id that the draft doesn't.
spec fn has_place(sentence: Sentence, replaces: Size?, draft: [Sentence]) -> Bool {
  if replaces is some(at) {
    at < draft.size and draft[at].id == sentence.id
  } else {
    not has_id(draft, sentence.id)
  }
}
