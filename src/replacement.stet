// Puts one word in place of another, and keeps the phrases that copyists work on.
import unicode
import ./forms
import ./sentence { Phrase }
import ./words { split_word, starts_word }

pub data Replacement { old_word: Text, new_word: Text }

// Reads "OLD with NEW".
pub fn parse(typed: Str) -> Replacement? {
  [old_word, joint, new_word] = typed.words().list() else return none
  is_valid =
    joint.equals_no_case_ascii("with") and is_all_letters(old_word) and is_all_letters(new_word)
  if is_valid { Replacement { old_word, new_word } } else { none }
}

fn is_all_letters(text: Str) -> Bool {
  split_word(text).1.is_empty() and not text.chars.any(unicode.is_digit)
}

pub fn Replacement.in_text(self, text: Str) -> Text {
  var written = "", rest = text
  while not rest.is_empty() {
    (word, after_word) = split_word(rest)
    (gap, after_gap) = unicode.split_prefix_where(after_word, char => not starts_word(char))
    written.add(if unicode.equals_no_case(word, @old_word) { @new_word[..] } else { word })
    written.add(gap)
    rest = after_gap
  }

  written
}

// Details and asides stay what they are. The words between them are read again as the player's own,
// since a new noun can make an amount, or unmake one.
pub fn Replacement.in_phrases(self, phrases: [Phrase]) -> List<Phrase> {
  claim every phrase in phrases {
    match phrase {
      :detail(topic, text) => result.has(:detail(topic, @in_text(text)))
      :aside(text) => result.has(:aside(@in_text(text)))
      :fixed(_) | :amount(_, _) => true
    }
  }

  var written = List<Phrase>(), between = ""
  for phrase in phrases {
    kept: Phrase = match phrase {
      :detail(topic, text) => :detail(topic, @in_text(text))
      :aside(text) => :aside(@in_text(text))
      :fixed(_) | :amount(_, _) => {
        between.add(phrase.text())
        continue
      }
    }

    written.append(forms.with_amounts(@in_text(between)))
    written.push(kept)
    between = ""
  }

  written + forms.with_amounts(@in_text(between))
}
