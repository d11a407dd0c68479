// What the moon says about her light, before it falls and after.
import ../country/people { first_name }
import ../country/places { Valley }
import ../country/spots { whereabouts }
import ../rules/ground { Light }
import ../rules/held { Detail, Held }
import ../rules/hours { Height, Hour, height_at }
import ../rules/new_plans { NewPlans, new_plans }
import ../rules/night { Night }
import ../rules/wish { Tally, settled_by_light }
import ./english { capitalized, counted, listed, listed_clauses, number, number_or_none }

fn paths(reached: Int) -> Text {
  if reached == 0 {
    "nobody’s path"
  } else {
    "{counted(reached, "person’s path", "people’s paths")}"
  }
}

// `known` are the held details whose owners are among those reached, and `wishing` are the wishes
// among them.
pub fn forecast(
  light: Light?,
  height: Height,
  reached: Int,
  known: [Detail],
  wishing: Tally,
) -> Text {
  beam = light else return "The clouds are shut. Until I part them, no plan will change."
  will_fall = "My light will fall {whereabouts(beam, height)}, and reach {paths(reached)}"
  if known.is_empty() { return "{will_fall}.{who_wishes(wishing)}" }

  whose = listed(known.map(detail => "{first_name(detail)}’s"))
  named = if known.size == reached { ": {whose}" } else { ", {whose} among them" }
  "{will_fall}{named}.{who_wishes(wishing)}"
}

// The page keeps room for this. Each of its parts is as long as that part can be, though no light
// has them all. No place has a longer name than the hay meadow, and this spot is just "south of"
// it. "Thirty-seven" and "twenty-three" are as long as any number before seventy-three, and the
// widest light reaches only about fifty paths. Martha has the longest name, and the other two are
// as long as any of the rest.
pub const longest_forecast = forecast(
  Light { center: Valley.withydale.meadow().moved(100, 200), radius: 0 },
  :streets,
  37,
  [:watch, :fiddle, :matchbox],
  Tally { light: 23, dark: 23 },
)

fn who_wishes(wishing: Tally) -> Text {
  if wishing.is_empty() { return "" }
  light = if wishing.light == 0 { "none wishes" } else { counted(wishing.light, "wishes", "wish") }
  " {capitalized(light)} for light, and {number_or_none(wishing.dark)} for the dark."
}

// What came of the choice in the hour that has just passed.
pub fn outcome(night: Night, held: Held) -> Text {
  hour = night.hour() - 1
  shining = night.past[hour]
  beam = shining.light else return "I kept the clouds shut, and nobody changed their plans."
  fell =
    "I let my light fall {whereabouts(beam, height_at(hour))}. It reached {paths(shining.reached)}"
  match night.count_turned(hour) {
    _ if shining.reached == 0 => "{fell}."
    0 => "{fell}, but nobody changed their plans."
    turned => "{fell}, and {number(turned)} changed their plans.{what_it_settled(night, hour)}"
      + " {what_they_mean(new_plans(night, held))}"
  }
}

// A wish is only settled by light that turns someone.
fn what_it_settled(night: Night, hour: Hour) -> Text {
  settled = settled_by_light(night, hour)
  if settled.is_empty() { return "" }
  " It granted {counted(settled.light, "wish", "wishes")}, and spoiled {number_or_none(settled.dark)}."
}

fn what_they_mean(plans: NewPlans) -> Text {
  var parts = List<Text>()
  for i, group in plans.told {
    who = if i == 0 { counted(group.people, "means", "mean") } else { number(group.people) }
    parts.push("{who} to {group.purpose}")
  }

  if plans.untold > 0 {
    parts.push(
      "{counted(plans.untold, "has a plan", "have plans")} that I can’t make out from here"
    )
  }

  "Now {listed_clauses(parts)}."
}
