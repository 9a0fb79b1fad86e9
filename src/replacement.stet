// Puts one word in place of another, and keeps the phrases that copyists work on.
import unicode
import ./forms
import ./sentence { Phrase }

pub data Replacement { old_word: Text, new_word: Text }

// Reads "OLD with NEW".
pub fn parse(typed: Str) -> Replacement? {
  [old_word, joint, new_word] = typed.words().list() else return none
  is_valid = joint.equals_no_case_ascii("with")
    and old_word.chars.all(unicode.is_letter)
    and new_word.chars.all(unicode.is_letter)
  if is_valid { Replacement { old_word, new_word } } else { none }
}

// Anything but a letter or a digit ends a word.
fn is_in_word(char: Char) -> Bool { unicode.is_letter(char) or unicode.is_digit(char) }

pub fn Replacement.in_text(self, text: Str) -> Text {
  var written = "", rest = text
  while not rest.is_empty() {
    (word, after_word) = unicode.split_prefix_where(rest, is_in_word)
    (gap, after_gap) = unicode.split_prefix_where(after_word, char => not is_in_word(char))
    written.add(if unicode.equals_no_case(word, @old_word) { @new_word[..] } else { word })
    written.add(gap)
    rest = after_gap
  }

  written
}

// Details and asides stay what they are. The words between them are read again as the player's own,
// since a new noun can make an amount, or unmake one.
pub fn Replacement.in_phrases(self, phrases: [Phrase]) -> List<Phrase> {
  claim every phrase in phrases {
    match phrase {
      :detail(topic, text) => result.has(:detail(topic, @in_text(text)))
      :aside(text) => result.has(:aside(@in_text(text)))
      :fixed(_) | :amount(_, _) => true
    }
  }

  var written = List<Phrase>(), between = ""
  for phrase in phrases {
    kept: Phrase = match phrase {
      :detail(topic, text) => :detail(topic, @in_text(text))
      :aside(text) => :aside(@in_text(text))
      :fixed(_) | :amount(_, _) => {
        between.add(phrase.text())
        continue
      }
    }

    written.append(forms.with_amounts(@in_text(between)))
    written.push(kept)
    between = ""
  }

  written + forms.with_amounts(@in_text(between))
}
