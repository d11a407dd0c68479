import ../rules/hours { Height }
import ./people { world }

test "every street has houses, and Pump Lane comes first" {
  expect atlas.streets[0].name == "Pump Lane" and atlas.houses[0].at == point(0, 0)
  for street in 0..atlas.streets.size {
    expect atlas.houses.count(house => house.address.street == street) >= 3
  }
}

test "each place is where the table says, and under a roof if it says so" {
  for place in Place.all {
    step = atlas.roads.steps[atlas.step(place)]
    expect step.at == place.at() and step.is_indoors == place.is_indoors
  }
}

// The world's roads are the atlas's, and the footsteps that lead to the strangers' own spots.
test "no way out of doors goes through a house" {
  for step in world.roads.steps {
    if not step.is_indoors { expect not world.roads.steps[step.back].is_indoors }
  }
}

test "footsteps are too close for any light to fall between two of them" {
  for step in world.roads.steps {
    back = world.roads.at(step.back)
    half_way = step.at.toward(back, 1, 2)
    for height in Height.all {
      is_in_sight = height.light_on(step.at).center == step.at
      if is_in_sight { expect step.at.distance(back) < 2 * height.light_radius }
      light = height.light_on(half_way)
      if light.center == half_way { expect light.falls_on(step.at) and light.falls_on(back) }
    }
  }
}

test "everyone leaves the kitchen by its door" {
  for seat in [Place.by_the_door, :stool, :far_chair, :stove_chair, :loft] {
    path = atlas.roads.path(atlas.step(seat), atlas.step(:water_butt))
    expect path.first_where(step => not step.is_indoors)?.id == atlas.step(:doorstep)
  }
}
