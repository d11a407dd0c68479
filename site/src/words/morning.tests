import ../country/people { world }
import ../rules/ground { point }
import ./light { outcome }

test "the counts of those who turned agree with whose plans are different" (
  choices: [(i8, i8); 8],
) {
  var night = copy world.moonrise
  for (east, south) in choices {
    before = night.lives.map(life => life.plan.purpose)
    reach = night.height().sight
    night.pass_hour(point(Int(east) * reach / 200, Int(south) * reach / 200), world.roads)
    turned = night.lives.count(life => life.plan.purpose != before[life.person.id])
    said = outcome(night, night.hour() - 1)
    if turned > 0 {
      expect said.ends_with(", and {number(turned)} changed their plans.")
    } else {
      expect said.ends_with("nobody’s path.") or said.ends_with("but nobody changed their plans.")
    }
  }

  ever = night.lives.count(life => life.plan != world.moonrise.lives[life.person.id].plan)
  expect farewell(night).starts_with(
    "Of the {number(night.lives.size)} people in the country, {if ever == 0 { "not one" } else { number(ever) }} had"
  )
}
