import ./errand { Errand }
import ./ground { point }
import ./held { Detail }
import ./life { Address, Person }
import ./plan { Fork, Plan, Stop }
import ./roads { Roads }

// Everyone stands on one footstep all night. Each light on it gives them the next of these plans.
fn plan_of(purposes: [Str]) -> Plan {
  stop = Stop { place: 0, doing: :waiting }
  var plan = Plan { purpose: purposes[0], stops: [stop], morning: stop }
  if purposes.size > 1 {
    plan.forks.push(Fork { first: 0, last: 7, plan: plan_of(purposes[1..]) })
  }

  plan
}

fn life(id: Int, errand: Errand?, purposes: [Str]) -> Life {
  home = Address { valley: id, street: id, house: id }
  Life(Person { id, name: "", home, errand }, plan_of(purposes))
}

// What is told, and how many aren't, when `hour` strikes. The first two carry the bell and the jar.
fn told_at(hour: Int, lit_hours: [Int], details: [Detail]) -> (Text, Int) {
  moonrise = Night([
    life(0, none, ["wait", "search", "rest"]),
    life(1, none, ["wait", "hide"]),
    life(7, :hay, ["wait", "mow"]),
    life(8, :stroll, ["wait", "dance"]),
    life(9, :hay, ["wait", "mow"]),
    life(10, :cart, ["wait"]),
  ])

  aims = List.filled_by(hour, it => if lit_hours.has(it) { some(point(0, 0)) } else { none })
  var held = Held()
  for detail in details { held.toggle(detail, 1) }
  plans = new_plans(moonrise.after(aims, Roads(point(0, 0))), held)
  (plans.told.map(it => "{it.people} {it.purpose}").join(", "), plans.untold)
}

test "the largest group comes first, and then the alphabet decides" {
  hour = each(1, 2, 6, 7, 8)
  expect told_at(hour, [hour - 1], [:bell, :jar]) == ("2 mow, 1 dance, 1 hide, 1 search", 0)
}

test "only the last light counts, even for someone whom it turned a second time" {
  expect told_at(0, [], [:bell, :jar]) == ("", 0)
  expect told_at(2, [0], [:bell, :jar]) == ("", 0)
  expect told_at(2, [0, 1], [:bell, :jar]) == ("1 rest", 0)
  expect told_at(3, [0, 1, 2], [:bell, :jar]) == ("", 0)
}

test "from midnight to two, strangers are counted but their plans aren't told" {
  hour = each(3, 4, 5)
  expect told_at(hour, [hour - 1], [:bell, :jar]) == ("1 hide, 1 search", 3)
  expect told_at(hour, [hour - 1], []) == ("", 5)
}

test "someone whose detail isn't held has their plan told only at moonset" {
  hour = each(1, 2, 6, 7)
  expect told_at(hour, [hour - 1], [:jar]) == ("2 mow, 1 dance, 1 hide", 1)
  expect told_at(8, [7], []) == ("2 mow, 1 dance, 1 hide, 1 search", 0)
}
