import ../country/people { world }
import ../country/spots { spots_at }
import ../rules/ground { Point, point }
import ../rules/wish { wishing_in_light }
import ../testing/aims { aims_at, aims_from, night_at }
import ../testing/sentences { new_plans_in, numbers_in }
import ../testing/wishers { wishers }

fn forecast_of(night: Night, light: Light?) -> Text {
  reached = night.count_reached(light, world.roads)
  forecast(light, night.height(), reached, [], wishing_in_light(night, light, world.roads))
}

test "light on a named place is told by that name, and the paths are counted" (hour: u8, pick: u8) {
  night = night_at(Int(hour) % 8)
  spots = spots_at(night.height())
  spot = spots[Int(pick) % spots.size]
  radius = [26, 120, 480, 1400, 2800, 1400, 480, 120][night.hour()]
  reached = night.lives.count(life => life.path(night.hour(), world.roads).any(step => {
    (east, south) = (step.at.x - spot.at.x, step.at.y - spot.at.y)
    not step.is_indoors and east * east + south * south <= radius * radius
  }))

  light = night.light_on(spot.at)
  before = forecast_of(night, light)
  after = outcome(night.after([spot.at], world.roads), Held())
  for (said, opening) in [
    (before, "My light will fall on {spot.name}, and reach "),
    (after, "I let my light fall on {spot.name}. It reached "),
  ] {
    rest = said.strip_prefix(opening)
    expect rest is not none
    expect (numbers_in(rest else "").first()?.0 else 0) == reached
  }
}

test "the forecast names each held person who is reached, and says if there are others" {
  light = Height.people.light_on(point(-58, 92))
  for (reached, ending) in [
    (2, "reach two people’s paths: Joss’s and Ida’s."),
    (3, "reach three people’s paths, Joss’s and Ida’s among them."),
  ] {
    expect forecast(light, :people, reached, [:bell, :ticket], Tally { light: 0, dark: 0 })
      .ends_with(ending)
  }
}

// The number that stands just before or after some words.
fn number_by(words: Str, said: Str, is_after: Bool) -> Int {
  (before, some(after)) = said.cut_text(words) else panic("it doesn't say {words}")
  word = if is_after {
    after.cut(' ').0
  } else {
    before.replace(" wishes", "").replace(" wish", "").cut_last(' ').1 else ""
  }

  numbers_in(word).first()?.0 else 0
}

test "the forecast counts the wishes that the light would reach, and the next page the same" (
  choices: [(i8, i8); 8],
) {
  aims = aims_from(choices)
  var night = copy world.moonrise
  for hour, aim in aims {
    before = forecast_of(night, night.light_on(aim))
    night.pass_hour(aim, world.roads)
    after = outcome(night, Held())

    lit = wishers(aims).filter(it => it.lit == hour)
    for said in [before, after] { expect said.contains("wish") == (lit.size > 0) }
    if lit.is_empty() { continue }
    (light, dark) =
      (lit.count(it => it.trade.wants_light), lit.count(it => not it.trade.wants_light))
    expect number_by(" for light", before, false) == light
      and number_by(" for the dark", before, false) == dark
    expect number_by("granted ", after, true) == light
      and number_by("spoiled ", after, true) == dark
  }
}

test "the forecast keeps a held person's name out of the sentence about wishes" {
  light = Height.people.light_on(point(-58, 92))
  for (wishing, ending) in [
    (
      Tally { light: 1, dark: 0 },
      "Joss’s among them. One wishes for light, and none for the dark.",
    ),
    (
      Tally { light: 0, dark: 2 },
      "Joss’s among them. None wishes for light, and two for the dark.",
    ),
  ] {
    expect forecast(light, :people, 3, [:bell], wishing).ends_with(ending)
  }
}

// A plain model of the sentence about new plans. It compares what people mean to do before and
// after an hour, and looks at no turn or errand. The first seven people have the tales.
fn plans_expected(before: Night, after: Night, held: Held) -> List<(Int, Text?)> {
  var told = List<Text>(), untold = 0
  for id, life in after.lives {
    if life.plan.purpose == before.lives[id].plan.purpose { continue }
    is_told = if id < 7 {
      after.hour() == 8 or held.has(Detail.all[id])
    } else {
      after.hour() is not 3..=5
    }

    if is_told { told.push(life.plan.purpose) } else { untold += 1 }
  }

  var expected = List<(Int, Text?)>()
  for people in reverse 1..=told.size {
    for purpose in Set.of(told).keys().sorted() {
      if told.count(it => it == purpose) == people { expected.push((people, purpose)) }
    }
  }

  if untold > 0 { expected.push((untold, none)) }
  expected
}

fn expect_plans_told(aims: [Point?], details: [Detail]) {
  var night = copy world.moonrise, held = Held()
  for detail in details { held.toggle(detail, 1) }
  for aim in aims {
    before = copy night
    night.pass_hour(aim, world.roads)
    said = outcome(night, held)
    expect new_plans_in(said) == plans_expected(before, night, held)
    if night.hour() is 3..=5 {
      for word in ["mow", "stray", "found", "dance", "eel", "cart", "pull up"] {
        expect not said.contains(word)
      }
    }
  }
}

test "the new plans are those of a plain model" (choices: [(i8, i8); 8], details: List<Detail>) {
  expect_plans_told(aims_from(choices), details)
}

test "light on any named place, in any hour, has its new plans told as the model does" {
  set_time_limit(2m)
  hour = each(0..8)
  details =
    each([Detail.bell, :jar, :ticket], [Detail.ribbon, :matchbox, :fiddle], [Detail.watch; 3])
  for spot in spots_at(height_at(hour)) {
    expect_plans_told(aims_at([(hour, spot.name)])[..hour + 1], details)
  }
}

test "someone who turns a second time is told of again, with the later plan" {
  expect_plans_told(aims_at([(0, "the doorstep"), (4, "Withydale")]), [:bell, :jar])
}

test "no forecast is longer than the one that the page keeps room for" (choices: [(i8, i8); 8]) {
  var night = copy world.moonrise
  for aim in aims_from(choices) {
    light = night.light_on(aim)
    reached = night.count_reached(light, world.roads)
    wishing = wishing_in_light(night, light, world.roads)

    // These are the three with the longest names, whether or not the light finds them.
    said = forecast(light, night.height(), reached, [:watch, :bell, :matchbox], wishing)
    expect said.char_count() <= longest_forecast.char_count()
    night.pass_hour(aim, world.roads)
  }
}
