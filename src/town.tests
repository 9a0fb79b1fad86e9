import ./samples { sample_town }

test "everyone can be asked for by name" (seed: Int) {
  town = sample_town(seed)
  id = town.everyone()[seed.floor_mod(town.people.size)]
  expect town.find(town.people[id].first_name.upper_ascii()) == id
  expect town.find(town.people[id].name()) == id
  expect town.find("") is none
  expect Set.of(town.people.map(person => person.first_name)).size == 64
}

test "everyone has eight friends besides themselves" (seed: Int) {
  town = sample_town(seed)
  for id: PersonId, person in town.people {
    expect Set.of(person.friends).size == 8 and not person.friends.has(id)
  }
}

test "the seed decides the town" {
  expect sample_town(1) == sample_town(1)
  expect sample_town(1) != sample_town(2)
}
