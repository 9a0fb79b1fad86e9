// The invented town: who lives there, what they're like and whom they write to. It never changes.
import random { Rng }
import unicode
import ./words { word_list }

pub table Hope | wish: Str {
  money        | "money"
  love         | "love"
  health       | "health"
  homecoming   | "a homecoming"
  harvest      | "a good harvest"
}

pub table Temper | habit: Str {
  devout         | "Trusts a holy word, and finds a saint behind everything."
  anxious        | "Obeys any warning, and passes it on a little worse."
  gossipy        | "Loves a true story, and never tells a number the same way twice."
  thrifty        | "Counts the cost of every stamp."
  kindly         | "Dislikes a threat, and can't bear to pass one on."
  homebound      | "Has never left town, and doubts that anything happens elsewhere."
  skeptical      | "Scoffs at saints and curses, but will take a friend's word."
  dreamy         | "Reads what they long to read, and invents little rites."
}

pub type PersonId = index of Town.people

pub data Person {
  first_name: Text,
  surname: Text,
  trade: Text,
  hope: Hope,
  temper: Temper,
  patience: Int,  // How many words they'll read with care.
  friends: List<PersonId>,
}

pub data Town { name: Text, people: List<Person> }

pub fn Person.name(self) -> Text { "{@first_name} {@surname}" }

// Finds someone by their first name or their whole name, in any case.
pub fn Town.find(self, name: Str) -> PersonId? {
  key = unicode.name_key(name)
  for id: PersonId, person in @people {
    if key == unicode.name_key(person.first_name) or key == unicode.name_key(person.name()) {
      return id
    }
  }

  none
}

pub fn Town.everyone(self) -> List<PersonId> {
  List.filled_by(@people.size, at => PersonId.at(@people, at))
}

pub fn Town.invent(edit rng: Rng) -> Town {
  name = pick(edit rng, name_starts) + pick(edit rng, name_ends)
  var names = first_names
  rng.shuffle(edit names)

  var town = Town { name, people: [] }
  for first_name in names {
    town.people.push(Person {
      first_name,
      surname: pick(edit rng, surnames),
      trade: pick(edit rng, trades),
      hope: pick(edit rng, Hope.all),
      temper: pick(edit rng, Temper.all),
      patience: 10 * rng.between(5, 15),
      friends: [],
    })
  }

  for at in 0..names.size {
    friends = friend_distances(edit rng, names.size)
      .map(distance => PersonId.at(town.people, (at + distance).floor_mod(names.size)))
    town.people[at].friends = friends
  }

  town
}

// The houses stand in a ring. Everyone knows the two on either side, so that a letter can reach
// the whole town, and four from further off.
fn friend_distances(edit rng: Rng, houses: Int) -> List<Int> {
  var distances: List<Int> = [-2, -1, 1, 2]
  distances.append(rng.sample(List.filled_by(houses - 5, at => at + 3), 4))
  distances
}

pub fn pick<T: Copy>(edit rng: Rng, choices: [T]) -> T {
  rng.choice(choices) else panic("there's always something to pick from")
}

const name_starts =
  word_list("Nettle Marrow Tallow Pickle Mumble Cinder Thimble Gander Puddle Wither Bramble")

const name_ends = word_list("wick combe ford thorpe marsh bury fold haven")

// There's one person for each of these, so a first name is enough to ask for someone.
const first_names = word_list("""
  Ada Agnes Alfie Amos Barnaby Beatrix Bertha Bram Cecily Clem Cora Cyrus Delia Dinah Dorcas Edith
  Edwin Effie Enoch Ezra Felix Flora Gideon Greta Hattie Hester Horace Hugo Ida Ines Ivo Jasper
  Jemima Jonas Keziah Lemuel Lottie Mabel Maud Milo Minna Nell Noah Olive Orrin Oswald Percy Phoebe
  Quentin Rhoda Rufus Sadie Silas Tabitha Thea Tobias Una Ursula Vera Virgil Wilf Winnie Yorick Zelda
  """)

const surnames = word_list("""
  Applegarth Blunt Cobbold Crake Dimmock Eddowes Fenn Gedge Hobday Inchbald Jessop Kettle Larkin
  Mudge Noakes Oddie Pargeter Quill Rudd Sallow Tibbs Umpleby Varley Whelk Yaxley
  """)

const trades = word_list("""
  baker beekeeper bell-ringer brewer carter chandler clockmaker cobbler cooper draper eel-catcher
  farrier fishmonger glazier gravedigger hatter innkeeper lamplighter miller mole-catcher nurse
  organist piano-tuner printer shepherd tailor teacher thatcher weaver wheelwright
  """)
