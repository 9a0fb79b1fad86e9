// The sentences that the player assembles a letter from. Each blank comes with a suggestion.
import ./sentence { Kind, Phrase, Positive, Unit, capitalized }
import ./words { runs_on }

pub data Form { code: Text, kind: Kind, phrases: List<Phrase> }

fn form(code: Str, kind: Kind, take phrases: List<Phrase>) -> Form { Form { code, kind, phrases } }

// A luck blank has no suggestion, because it's filled from the player's diary.
pub const catalog: List<Form> = [
  form("o1", :origin, [
    :fixed("This letter was begun by "),
    :detail(:name, "Captain Alvarez"),
    :fixed(" in "),
    :detail(:place, "Venezuela"),
  ]),
  form("o2", :origin, [
    :fixed("These words have been round the world "),
    :amount(:times, 9),
    :aside(", and never once got wet"),
  ]),
  form("o3", :origin, [
    :fixed("This letter fell from heaven on "),
    :detail(:place, "Magdeburg"),
    :fixed(" "),
    :amount(:years, 300),
    :fixed(" ago"),
    :aside(", narrowly missing a bishop"),
  ]),
  form("p1", :promise, [
    :detail(:boon, "A purse of gold"),
    :fixed(" will be yours within "),
    :amount(:days, 4),
    :aside(", whether you deserve it or not"),
  ]),
  form("p2", :promise, [
    :fixed("Keep the chain whole and you shall have "),
    :detail(:boon, "love"),
    :fixed(" and "),
    :detail(:boon, "good health"),
    :aside(", though not in that order"),
  ]),
  form("p3", :promise, [
    :fixed("A stranger from "),
    :detail(:place, "Zanzibar"),
    :aside(", wearing an unusual hat,"),
    :fixed(" will bring you "),
    :detail(:boon, "news of an absent friend"),
  ]),
  form("p4", :promise, [
    :detail(:name, "Mother Shipton"),
    :fixed(" will bless your house with "),
    :detail(:boon, "a fine harvest"),
    :aside(", and ask nothing for it"),
  ]),
  form("t1", :testimonial, [
    :fixed("I myself "),
    :detail(:luck, ""),
    :aside(", and you may draw your own conclusions"),
  ]),
  form("t2", :testimonial, [
    :fixed("I write from "),
    :detail(:place, "a sickbed"),
    :fixed(" to swear that I "),
    :detail(:luck, ""),
  ]),
  form("t3", :testimonial, [:aside("Laugh if you like, but "), :fixed("I "), :detail(:luck, "")]),
  form("w1", :warning, [
    :detail(:name, "General Walsh"),
    :aside(", who thought it all a joke,"),
    :fixed(" broke the chain and "),
    :detail(:doom, "lost everything"),
  ]),
  form("w2", :warning, [
    :fixed("A clerk in "),
    :detail(:place, "Lisbon"),
    :fixed(" left this letter in a drawer for "),
    :amount(:days, 10),
    :fixed(" and "),
    :detail(:doom, "was ruined"),
  ]),
  form("w3", :warning, [
    :fixed("Beware the fate of "),
    :detail(:name, "Widow Grimsby"),
    :fixed(", who "),
    :aside("lined a birdcage with this letter and "),
    :detail(:doom, "was never seen again"),
  ]),
  form("i1", :instruction, [
    :fixed("Send "),
    :amount(:copies, 5),
    :fixed(" within "),
    :amount(:days, 9),
    :aside(", in your best handwriting"),
  ]),
  form("i2", :instruction, [
    :fixed("Pass this letter to "),
    :amount(:friends, 7),
    :aside(" who look as if they need luck"),
  ]),
  form("i3", :instruction, [
    :fixed("Make "),
    :amount(:copies, 4),
    :fixed(" before midnight"),
    :aside(", and do not change a single word"),
  ]),
  form("c1", :charm, [
    :fixed("Turn round "),
    :amount(:times, 3),
    :fixed(" and bow toward "),
    :detail(:place, "Antioch"),
  ]),
  form("c2", :charm, [
    :fixed("Say a prayer for "),
    :detail(:name, "Brother Anselm"),
    :aside(", who licked the first stamp"),
  ]),
]

pub fn find(code: Str) -> Form? {
  catalog.first_where(entry => entry.code == code.lower_ascii())
}

// What goes in this phrase, or none if it isn't a blank.
pub fn blank_name(phrase: Phrase) -> Text? {
  match phrase {
    :detail(topic, _) => "{topic.name}"
    :amount(unit, _) => "so many {unit.many}"
    :fixed(_) | :aside(_) => none
  }
}

pub fn Form.outline(self) -> Text {
  parts = @phrases.map(phrase => blank_name(phrase).map(name => "<{name}>") else phrase.text())
  capitalized("{parts.join("")}.")
}

// Finds the amounts and the afterthought in a sentence of the player's own, so that copyists can
// work on it as they do on a form.
pub fn own_words(text: Str) -> List<Phrase> {
  // With a second comma, what follows a joint may be the rest of a list, or the point itself.
  claim if any phrase in result { phrase is :aside(_) } { text.count(",") == 1 }

  joints = [", and ", ", but ", ", for ", ", as ", ", which ", ", though "]
  comma = text.find(',') else text.size
  has_flourish =
    comma > 0 and text.count(",") == 1 and joints.any(joint => text[comma..].starts_with(joint))
  end = if has_flourish { comma } else { text.size }

  var phrases = with_amounts(text[..end])
  if end < text.size { phrases.push(:aside(text[end..])) }
  phrases
}

// Splits the player's own words into amounts, and the fixed words around them.
pub fn with_amounts(text: Str) -> List<Phrase> {
  var phrases = List<Phrase>(), start = 0
  for at in 0..text.size {
    if at > 0 and text[at - 1] != ' ' { continue }
    amount = leading_amount(text[at..]) else continue
    phrases.push(:fixed(text[start..at]))
    start = at + amount.text().size
    phrases.push(amount)
  }

  phrases.push(:fixed(text[start..]))
  phrases.filter(phrase => not phrase.text().is_empty())
}

fn leading_amount(text: Str) -> Phrase? {
  number = try Positive.of(try text.cut(' ').0.to_int())
  for unit in Unit.all {
    amount = Phrase.amount(unit, number)
    rest = text.strip_prefix(amount.text()) else continue
    if not runs_on(rest) { return amount }
  }

  none
}
