import ../country/people { world }
import ../rules/endings { endings_of }
import ../rules/ground { point }
import ../testing/aims { aim_near_home, night_at }
import ./light { outcome }

test "the counts of those who turned agree with whose plans are different" (
  choices: [(i8, i8); 8],
) {
  var night = copy world.moonrise
  for choice in choices {
    before = night.lives.map(life => life.plan.purpose)
    night.pass_hour(aim_near_home(night.hour(), choice), world.roads)
    turned = night.lives.count(life => life.plan.purpose != before[life.person.id])

    // What it did to the wishes, and the new plans, are checked in light.tests.
    told = outcome(night, Held())
    said = told.cut_text(" Now ").0.cut_text(" It granted ").0
    if turned > 0 {
      expect said.ends_with(", and {number(turned)} changed their plans.")
    } else {
      expect said.ends_with("nobody’s path.") or said.ends_with("but nobody changed their plans.")
    }
  }

  ever = night.lives.count(life => life.plan != world.moonrise.lives[life.person.id].plan)
  expect farewell(night).starts_with(
    "Of the {number(night.lives.size)} people in the country, {if ever == 0 { "not one" } else { number(ever) }} had"
  )
}

test "a choice is told from the height of its own hour, with how many it turned" {
  light = height_at(6).light_on(point(-250, -1650))
  expect choice(Cause { hour: 6, light, turned: 2, why: "" }, "Joss")
    == "At three o’clock, looking at one valley, I let my light fall on the fell. Two people changed their plans, and Joss was one."
}

test "held neighbours are told of by their own names, and none of them is lost" {
  var held = Held()
  for detail in [Detail.watch, :matchbox, :fiddle] { held.toggle(detail, 1) }
  night = night_at(8)
  expect endings_of(night, held)[4..].filter_map(it => kept_plan(it)) == [
    "Nothing that I did changed Martha’s plan, which was to feel her way to a birth at High Harle.",
    "Nothing that I did changed Wilf’s plan, which was to walk past a certain gate.",
    "Nothing that I did changed Ezra’s plan, which was to put his fiddle in the mere.",
  ]

  expect lost(held) is none
}
