import ../country/people { world }
import ../country/spots { spots_at }
import ../rules/ground { point }
import ./helpers { numbers_in }

test "light on a named place is told by that name, and the paths are counted" (hour: u8, pick: u8) {
  night = world.moonrise.after(List.filled(Int(hour) % 8, none), world.roads)
  spots = spots_at(night.height())
  spot = spots[Int(pick) % spots.size]
  radius = [26, 120, 480, 1400, 2800, 1400, 480, 120][night.hour()]
  reached = night.lives.count(life => life.path(night.hour(), world.roads).any(step => {
    (east, south) = (step.at.x - spot.at.x, step.at.y - spot.at.y)
    not step.is_indoors and east * east + south * south <= radius * radius
  }))

  light = night.light_on(spot.at)
  before = forecast(light, night.height(), night.count_reached(light, world.roads), [])
  after = outcome(night.after([spot.at], world.roads), night.hour())
  for (said, opening) in [
    (before, "My light will fall on {spot.name}, and reach "),
    (after, "I let my light fall on {spot.name}. It reached "),
  ] {
    rest = said.strip_prefix(opening)
    expect rest is not none
    expect (numbers_in(rest else "").first()?.0 else 0) == reached
  }
}

test "the forecast names each held person who is reached, and says if there are others" {
  light = Height.people.light_on(point(-58, 92))
  for (reached, ending) in [
    (2, "reach two people’s paths: Joss’s and Ida’s."),
    (3, "reach three people’s paths, Joss’s and Ida’s among them."),
  ] {
    expect forecast(light, :people, reached, [:bell, :ticket]).ends_with(ending)
  }
}
