import ../rules/ground { Point, point }
import ../rules/hours { Height, moonset }
import ../rules/telling { group_of }
import ../testing/branches { branches_of }

fn every_plan() -> List<Plan> {
  world.moonrise.lives.flat_map(life => branches_of(life.plan))
}

test "the Tolleys are alone in their kitchen, and no house has fewer than two people" {
  lives = world.moonrise.lives
  expect lives.filter(life => life.person.home.house == 0).map(life => life.person.name)
    == ["Joss Tolley", "Kit Tolley", "Ida Tolley", "Nan Tolley"]
  for house in atlas.houses {
    expect lives.count(life => life.person.home == house.address) >= 2
  }

  for i, life in lives { expect life.person.id == i }
}

test "the houses that the tales visit have the people that they speak of" {
  expect atlas.houses[homes.larkins].inside == atlas.step(:her_kitchen)
  expect atlas.houses[homes.winters].inside == atlas.step(:harle_farm)
}

test "whoever is said to be out of doors is, and whoever is said to be indoors is" {
  for plan in every_plan() {
    for stop in plan.stops + [plan.morning] {
      expect stop.doing is not :indoors | :outdoors | :awake
      expect stop.doing.is_outdoors != world.roads.steps[stop.place].is_indoors
    }
  }
}

test "every change of plan makes a difference to the rest of the night" {
  for life in world.moonrise.lives {
    for fork in life.plan.forks {
      for hour in fork.first..=fork.last {
        rest = List.filled_by(moonset - hour, i => hour + 1 + i)
        expect rest.any(at => life.plan.stop_at(at, 0) != fork.plan.stop_at(at, hour + 1))
      }
    }
  }
}

test "a fork has some hour to be open in, and shares none with another" {
  for plan in every_plan() {
    for fork in plan.forks { expect fork.first <= fork.last < moonset }
    for hour in 0..moonset { expect plan.forks.count(fork => fork.is_open(hour)) <= 1 }
  }
}

test "every home that the moon tells of is in the picture" (height: Height) {
  for house in atlas.houses {
    if group_of(house.address, height) is none { continue }
    expect (house.at.x - height.middle_x).abs() <= height.sight
    expect (house.at.y - height.middle_y).abs() <= height.sight
  }
}

test "a house is in one street, and a street in one valley" {
  for life in world.moonrise.lives {
    home = life.person.home
    expect home == atlas.houses[home.house].address
    expect home.valley == Int(atlas.streets[home.street].valley)
  }
}

// Only the reader's choices are saved, so a change to the map or the plans would rewrite their
// night.
test "a saved night reaches and turns the same people as it always has, and ends the same" {
  aims: List<Point?> = [
    point(118, 16), point(-10, -340), point(1090, 400), point(1150, 300), point(6100, 1100),
    point(6650, 2900), point(-280, 1320), point(0, 10),
  ]

  night = world.moonrise.after(aims, world.roads)
  expect night.past.map(it => it.reached) == [1, 1, 16, 6, 19, 4, 1, 3]
  expect List.filled_by(moonset, hour => night.count_turned(hour)) == [1, 1, 16, 4, 16, 0, 1, 1]
  expect night.lives.sum(life => life.turns.sum(turn => life.person.id * (turn.hour + 1))) == 9950
  for id, opening in [
    "Duchess is in the kitchen, which is not allowed. “Behind me",
    "Kit is wet to the knees",
    "Ida is in her chair with the bag",
    "“He can have two",
    "Wilf Dunnock is to be married",
    "Ezra Sallow’s hands will hurt",
    "Martha Oke was in good time",
  ] {
    expect night.lives[id].now.closely.starts_with(opening)
  }
}
