import ./ground { point }
import ./life { Address, Person }
import ./plan { Fork, Plan, Stop }

// A road runs east from a bed at (-10, 0) to a river at (100, 0), and footstep 0 is the doorstep.
// The one who lives there means to fish all night, but goes back to bed if lit before eleven.
fn fisher() -> (Night, Roads) {
  var roads = Roads(point(0, 0))
  bed = roads.lay(0, point(-10, 0), 10, is_indoors: true)
  river = roads.lay(0, point(100, 0), 10)
  asleep = Stop { place: bed, doing: :asleep }
  plan = Plan {
    purpose: "fish",
    stops: [Stop { place: bed, doing: :sitting_up }, Stop { place: river, doing: :fishing }],
    morning: Stop { place: 0, doing: :walking },
    forks: [
      Fork { first: 0, last: 1, plan: Plan { purpose: "sleep", stops: [asleep], morning: asleep } },
    ],
  }

  person = Person { id: 0, name: "Ann", home: Address { valley: 0, street: 0, house: 0 } }
  (Night([Life(person, plan)]), roads)
}

fn after(aims: [Point?]) -> Night {
  (night, roads) = fisher()
  night.after(aims, roads)
}

test "light on the middle of a path turns someone at the first footstep that it touches" {
  night = after([point(60, 0)])
  expect night.lives[0].now.doing == :asleep
  expect night.lives[0].turns.map(turn => (turn.hour, turn.step.at)) == [(0, point(40, 0))]
  expect night.past[0].reached == 1 and night.count_turned(0) == 1
}

test "a near miss changes nothing" {
  expect after([point(60, 26)]).lives[0].now.doing == :asleep
  expect after([point(60, 27)]).lives[0].now.doing == :fishing
}

test "light on a roof doesn't reach the bed under it" {
  expect after([point(-30, 0)]).past[0].reached == 0
}

test "light on the way that someone came an hour ago doesn't reach them" {
  expect after([none, point(-21, 0)]).lives[0].now.doing == :fishing
  expect after([none, point(-20, 0)]).lives[0].now.doing == :asleep
}

test "someone whose mind is made up is reached, and carries on" {
  night = after([none, none, point(100, 0)])
  expect night.past[2].reached == 1 and night.count_turned(2) == 0
  expect night.lives[0].now.doing == :fishing
}

test "the night ends at moonset, however many more choices there are" {
  night = after(List.filled(20, none))
  expect night.is_over() and night.lives[0].now.doing == :walking
}
