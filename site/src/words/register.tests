import ../country/people { world }
import ../country/places { Valley }
import ../rules/ground { Point, point }
import ../testing/aims { aim_near_home, aims_at, aims_from, night_at }
import ../testing/sentences { expect_true_of }
import ../testing/wishers { wishers }

fn people_in(item: Item) -> List<Text> {
  if item.children.is_empty() { return [item.id] }
  people = item.children.flat_map(child => people_in(child))
  expect item.detail == "{people.size} people"
  people
}

test "only the houses of Pump Lane are placed in it" {
  expect entry(world.moonrise, "house 6") == "The Larkins are two, and both of them are sitting up."
}

test "everybody is in the register once, and each branch says how many are under it" {
  everyone = people_in(outline(world.moonrise))
  expect everyone.sorted() == world.moonrise.lives.map(life => "person {life.person.id}").sorted()
}

// Checks a branch against the people who are listed under it, and returns them.
fn checked(item: Item, night: Night) -> List<Life> {
  said = entry(night, item.id)
  if item.children.is_empty() {
    life = night.lives[item.id.strip_prefix("person ")?.to_int() else panic("a leaf is a person")]
    expect item.label == life.person.name and item.detail == life.now.doing.words
    expect said.starts_with("{item.label} is {item.detail}. ")
    (_, some(rest)) = said.cut_text(" to {life.plan.purpose}.") else panic("it gives the plan")
    expect rest.is_empty() == (life.person.errand is none)
    expect said.contains("Since the light") == (life.turns.size > 0)
    return [life]
  }

  members = item.children.flat_map(child => checked(child, night))
  expect_true_of(said.strip_prefix(item.label) else panic("an entry begins with its name"), members)
  members
}

test "every entry is true of the people under it" (choices: [(i8, i8); 8], hour: u8) {
  set_time_limit(2m)
  night = night_at(Int(hour) % 9, aims: List.filled_by(8, i => some(aim_near_home(i, choices[i]))))
  expect checked(outline(night), night).size == night.lives.size
}

test "each valley is listed under its own name, with its own streets, in the moon's order" {
  listed = outline(world.moonrise).children
  expect listed.map(it => it.label) == Valley.all.map(it => "{it.title}")
  for i, valley in Valley.all {
    expect listed[i].children.map(it => it.label)
      == valley.streets.split(',').list().map(it => "{it}")
  }
}

test "someone who turned twice is entered with the later turn" {
  aims: List<Point?> = [point(-58, 92), none, none, none, Valley.withydale.green()]
  expect entry(world.moonrise.after(aims, world.roads), "person 0")
    == "Joss Tolley is sitting under the sky. Since the light at one o’clock, the plan has been to go in to his father’s grave."
}

test "each wish is entered as it stood at that hour, and nobody else has one" (
  choices: [(i8, i8); 8],
  pick: u8,
) {
  (aims, hour) = (aims_from(choices), Int(pick) % 9)
  (night, all) = (night_at(hour, aims: aims), wishers(aims[..hour]))
  for id in 0..night.lives.size {
    expect entry(night, "person {id}").contains("wish") == all.any(it => it.id == id)
  }

  for it in all {
    (what, if_lit, if_dark) = if it.trade.wants_light {
      ("for light", "granted", "gone unanswered")
    } else {
      ("for the dark", "spoiled", "been granted")
    }

    expect entry(night, "person {it.id}").ends_with(match it.lit {
      some(lit) => "wish {what} was {if_lit} by the light at {voice.clock(lit)}."
      none if hour < it.from => "will be wishing {what}."
      none if hour < it.home => "is wishing {what}."
      none => "wish {what} has {if_dark}."
    })
  }
}

test "after light on Mill Street, two who share a house in Chapel Row have had different luck" {
  aims = aims_at([(2, "Mill Street")])
  for (name, from, to, ending) in [
    ("Polly Bagshaw", 2, 2, ". Polly is wishing for the dark."),
    (
      "Polly Bagshaw",
      3,
      8,
      ". Polly’s wish for the dark was spoiled by the light at eleven o’clock.",
    ),
    ("Jem Bagshaw", 8, 8, ". Jem’s wish for the dark has been granted."),
    ("Tom Dunnock", 8, 8, ". Tom’s wish for light has gone unanswered."),
    ("Joss Tolley", 0, 8, ". The plan for tonight is to search the fell for the old ewe."),
  ] {
    person = world.moonrise.lives.first_where(it => it.person.name == name)?.person
      else panic("they live here")
    expect (atlas.streets[person.home.street].name == "Chapel Row") == name.ends_with("Bagshaw")
    for hour in from..=to {
      expect entry(night_at(hour, aims: aims), "person {person.id}").ends_with(ending)
    }
  }
}
