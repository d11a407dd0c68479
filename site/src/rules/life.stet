// One person's night. This is the only file that can change anybody's plan.
import ./errand { Errand }
import ./ground { Light }
import ./plan { Plan, Stop }
import ./roads { Roads, Step }

// Valleys, streets and houses are each numbered across the whole country.
pub data Address { valley: Int, street: Int, house: Int }

// An errand stays theirs whatever becomes of their plan.
pub data Person { id: Int, name: Text, home: Address, errand: Errand? = none }

// A change of plan, with the footstep at which the light met them.
pub data Turn { hour: Int, step: Step, why: Text }

pub type Life {
  pub readonly person: Person,
  pub readonly now: Stop,
  pub readonly plan: Plan,
  // The hour of the plan's first stop.
  pub readonly since: Int,
  pub readonly turns: List<Turn>,
}

pub fn Life.new(take person: Person, take plan: Plan) -> Life {
  claim result.turns.is_empty() and result.since == 0 and result.now == plan.stops[0]
  claim identical(result.person, person) and identical(result.plan, plan)

  Life { person, now: plan.stop_at(0, 0), plan, since: 0, turns: [] }
}

// Where they mean to be when this hour is over.
pub fn Life.next_stop(self, hour: Int) -> Stop {
  spec next = hour - @since + 1
  claim if hour >= 7 { result == @plan.morning }
  claim if hour < 7 and next >= 0 { result == @plan.stops[min(next, @plan.stops.size - 1)] }

  @plan.stop_at(hour + 1, @since)
}

// The footsteps that they mean to take during this hour.
pub fn Life.path(self, hour: Int, roads: Roads) -> List<Step> {
  claim roads.is_way(result, @now.place, @next_stop(hour).place)

  roads.path(@now.place, @next_stop(hour).place)
}

// Whether some footstep of this hour's path is out of doors and inside the light.
pub spec fn is_reached(life: Life, hour: Int, light: Light?, roads: Roads) -> Bool {
  light is some(beam)
    and life.path(hour, roads).any(step => not step.is_indoors and beam.covers(step.at))
}

pub fn Life.is_reached_by(self, hour: Int, light: Light?, roads: Roads) -> Bool {
  claim result == is_reached(self, hour, light, roads)

  @first_lit_step(hour, light, roads) is not none
}

// Where the light would meet them on this hour's path.
fn Life.first_lit_step(self, hour: Int, light: Light?, roads: Roads) -> Step? {
  beam = try light
  @path(hour, roads).first_where(step => step.is_lit_by(beam))
}

// Whether they spent the hour just as they had meant to, and still mean the same.
pub spec fn keeps_plan(before: Life, after: Life, hour: Int) -> Bool {
  identical(after, Life { ..before, now: before.next_stop(hour) })
}

// Whether they turned just once in this hour, at the first footstep of their path that was lit. The
// reason and the new plan come from the same fork, which is the first that's open.
pub spec fn takes_turn(before: Life, after: Life, hour: Int, light: Light?, roads: Roads) -> Bool {
  beam = light else return false
  step = before.path(hour, roads).first_where(it => not it.is_indoors and beam.covers(it.at))
    else return false
  fork = before.plan.forks.first_where(it => it.is_open(hour)) else return false

  after.turns == before.turns + [Turn { hour, step, why: fork.why }]
    and identical(after.plan, fork.plan)
    and after.since == hour + 1
    and after.now == if hour + 1 < 8 { fork.plan.stops[0] } else { fork.plan.morning }
}

// The same life an hour later. `light` is none if the clouds stayed shut.
pub fn Life.after(self, hour: Int, light: Light?, roads: Roads) -> Life {
  spec changes = is_reached(self, hour, light, roads) and @plan.forks.any(it => it.is_open(hour))
  claim if not changes { keeps_plan(self, result, hour) }
  claim if changes { takes_turn(self, result, hour, light, roads) }
  claim identical(result.person, @person)

  if @first_lit_step(hour, light, roads) is some(step)
      and @plan.forks.first_where(fork => fork.is_open(hour)) is some(fork) {
    return Life {
      person: @person,
      now: fork.plan.stop_at(hour + 1, hour + 1),
      plan: fork.plan,
      since: hour + 1,
      turns: @turns + [Turn { hour, step, why: fork.why }],
    }
  }

  Life { ..self, now: @next_stop(hour) }
}

pub fn Life.turn_in(self, hour: Int) -> Turn? {
  claim (result is none) == @turns.all(turn => turn.hour != hour)
  claim if result is some(turn) { turn.hour == hour and @turns.has(turn) }

  @turns.first_where(turn => turn.hour == hour)
}
