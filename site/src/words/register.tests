import ../country/people { world }

fn people_in(item: Item) -> List<Text> {
  if item.children.is_empty() { return [item.id] }
  people = item.children.flat_map(child => people_in(child))
  expect item.detail == "{people.size} people"
  people
}

test "only the houses of Pump Lane are placed in it" {
  expect entry(world.moonrise, "house 6") == "The Larkins are two, and both of them are sitting up."
}

test "everybody is in the register once, and each branch says how many are under it" {
  everyone = people_in(outline(world.moonrise))
  expect everyone.sorted() == world.moonrise.lives.map(life => "person {life.person.id}").sorted()
}
