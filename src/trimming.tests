import ./samples { ada, line }
import ./town { Temper }

// Words of every degree of interest to Ada, whatever her temper.
pub table Clause | text: Str {
  idle           | "it is raining hard"
  brief          | "well"
  hopeful        | "gold will come"
  sworn          | "I swear that it works"
  holy           | "heaven bless you"
  dire           | "beware of the geese"
  asking         | "send 5 copies"
}

pub type Outline = List<(Clause, Clause?)> where it.size <= 10

// Each sentence is a clause, and perhaps another as its flourish.
pub fn letter_of(outline: Outline) -> List<Sentence> {
  List.filled_by(outline.size, at => {
    (main, flourish) = outline[at]
    var written = line(at, main.text)
    if flourish is some(clause) { written.phrases.push(:aside(", and {clause.text}")) }
    written
  })
}

// A plain model of `plan_trims`, which throws the same dice, and counts the words anew each time.
fn plain_trims(reader: Reader, letter: [Sentence], edit rng: Rng) -> List<Trim> {
  var order = List.filled_by(letter.size, at => at), trims = List.filled(letter.size, Trim.keep)
  rng.shuffle(edit order)
  interests = wording(letter).map(text => reading.interest(reader, text))
  asks = wording(letter).map(text => asks_for_copies(text))
  order.sort_by(at => interests[at])
  motive: Motive = if fits(reader, letter, trims) { :thought_wordy } else { :lost_patience }

  for at in order {
    short = Sentence { ..letter[at], phrases: letter[at].gist() }
    if short != letter[at]
        and rng.chance(if fits(reader, letter, trims) { 0.03 } else { 0.7 })
        and (not asks[at] or asks_for_copies(short.text())) {
      trims[at] = :shorten(motive)
    } else if not asks[at] {
      duller =
        order.filter(other => interests[other] < interests[at] and trims[other] is :shorten(_))
      for next in duller + [at] {
        if not asks[next] and not fits(reader, letter, trims) { trims[next] = :skip }
      }
    }
  }

  trims
}

fn fits(reader: Reader, letter: [Sentence], trims: [Trim]) -> Bool {
  texts = List.filled_by(letter.size, at => match trims[at] {
    :keep => letter[at].text()
    :shorten(_) => Sentence { ..letter[at], phrases: letter[at].gist() }.text()
    :skip => ""
  })

  word_count(texts.join(" ")) <= reader.person.patience
}

test "trimming agrees with a plain model" (outline: Outline, seed: Int, temper: Temper) {
  var reader = Reader { person: ada(temper) }
  var rng = random.new(seed), same_rng = random.new(seed)
  letter = letter_of(outline)
  for patience in 0..60 by 3 {
    reader.person.patience = patience
    expect plan_trims(reader, letter, edit rng) == plain_trims(reader, letter, edit same_rng)
  }
}
