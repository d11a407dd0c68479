import ../country/helpers as model { aims_from, wishers }
import ../country/people { world }
import ../country/spots { spots_at }
import ../rules/ground { point }
import ../rules/wish { wishing_in_light }
import ./helpers { numbers_in }

fn forecast_of(night: Night, light: Light?) -> Text {
  reached = night.count_reached(light, world.roads)
  forecast(light, night.height(), reached, [], wishing_in_light(night, light, world.roads))
}

test "light on a named place is told by that name, and the paths are counted" (hour: u8, pick: u8) {
  night = world.moonrise.after(List.filled(Int(hour) % 8, none), world.roads)
  spots = spots_at(night.height())
  spot = spots[Int(pick) % spots.size]
  radius = [26, 120, 480, 1400, 2800, 1400, 480, 120][night.hour()]
  reached = night.lives.count(life => life.path(night.hour(), world.roads).any(step => {
    (east, south) = (step.at.x - spot.at.x, step.at.y - spot.at.y)
    not step.is_indoors and east * east + south * south <= radius * radius
  }))

  light = night.light_on(spot.at)
  before = forecast_of(night, light)
  after = outcome(night.after([spot.at], world.roads), night.hour())
  for (said, opening) in [
    (before, "My light will fall on {spot.name}, and reach "),
    (after, "I let my light fall on {spot.name}. It reached "),
  ] {
    rest = said.strip_prefix(opening)
    expect rest is not none
    expect (numbers_in(rest else "").first()?.0 else 0) == reached
  }
}

test "the forecast names each held person who is reached, and says if there are others" {
  light = Height.people.light_on(point(-58, 92))
  for (reached, ending) in [
    (2, "reach two people’s paths: Joss’s and Ida’s."),
    (3, "reach three people’s paths, Joss’s and Ida’s among them."),
  ] {
    expect forecast(light, :people, reached, [:bell, :ticket], Tally { light: 0, dark: 0 })
      .ends_with(ending)
  }
}

// The number that stands just before or after some words.
fn number_by(words: Str, said: Str, is_after: Bool) -> Int {
  (before, some(after)) = said.cut_text(words) else panic("it doesn't say {words}")
  word = if is_after {
    after.cut(' ').0
  } else {
    before.replace(" wishes", "").replace(" wish", "").cut_last(' ').1 else ""
  }

  numbers_in(word).first()?.0 else 0
}

test "the forecast counts the wishes that the light would reach, and the next page the same" (
  choices: [(i8, i8); 8],
) {
  aims = aims_from(choices)
  var night = copy world.moonrise
  for hour, aim in aims {
    before = forecast_of(night, night.light_on(aim))
    night.pass_hour(aim, world.roads)
    after = outcome(night, hour)

    lit = wishers(aims).filter(it => it.lit == hour)
    for said in [before, after] { expect said.contains("wish") == (lit.size > 0) }
    if lit.is_empty() { continue }
    (light, dark) =
      (lit.count(it => it.trade.wants_light), lit.count(it => not it.trade.wants_light))
    expect number_by(" for light", before, false) == light
      and number_by(" for the dark", before, false) == dark
    expect number_by("granted ", after, true) == light
      and number_by("spoiled ", after, true) == dark
  }
}

test "the forecast keeps a held person's name out of the sentence about wishes" {
  light = Height.people.light_on(point(-58, 92))
  for (wishing, ending) in [
    (
      Tally { light: 1, dark: 0 },
      "Joss’s among them. One wishes for light, and none for the dark.",
    ),
    (
      Tally { light: 0, dark: 2 },
      "Joss’s among them. None wishes for light, and two for the dark.",
    ),
  ] {
    expect forecast(light, :people, 3, [:bell], wishing).ends_with(ending)
  }
}
