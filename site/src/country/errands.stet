// The nights of the strangers. Most go to bed, and the rest have one of five reasons to be out.
import random { Rng }
import ../rules/doing { Doing }
import ../rules/errand { Errand }
import ../rules/ground { Point }
import ../rules/hours { moonset }
import ../rules/plan { Fork, Plan, Stop }
import ../rules/roads { Roads, StepId }
import ./atlas { House, atlas }
import ./curves { near }
import ./places { Valley }

// Someone is `doing` something at a place until an hour strikes.
data Spell { place: StepId, doing: Doing, until: Int }

// Turns spells into a stop for each hour. Whatever comes last goes on until morning.
fn plan_of(purpose: Str, spells: [Spell]) -> Plan {
  var stops = List<Stop>()
  for spell in spells {
    while stops.size < spell.until { stops.push(Stop { place: spell.place, doing: spell.doing }) }
  }

  Plan { purpose, morning: stops[stops.size - 1], stops }
}

fn bed(house: House) -> Spell {
  Spell { place: house.inside, doing: :asleep, until: moonset + 1 }
}

fn up(house: House, doing: Doing, until: Int) -> Spell {
  Spell { place: house.inside, doing, until }
}

pub fn sit_up(house: House) -> Plan {
  plan_of("sit up all night", [up(house, :sitting_up, moonset + 1)])
}

const pastimes: List<Doing> = [:sitting_up, :reading, :mending, :at_cards, :nursing]

// A plan for someone who lives in this house, with their errand if they have one. It may lay a few
// footsteps to spots of their own.
pub fn stranger(house: House, edit roads: Roads, edit rng: Rng) -> (Plan, Errand?) {
  pastime = pastimes[rng.below(pastimes.size)]
  plan = match rng.below(20) {
    0..=6 => return outing(house, up(house, pastime, 1 + rng.below(3)), edit roads, edit rng)
    7 | 8 => {
      nap = Spell { ..bed(house), until: 5 + rng.below(3) }
      plan_of("be up early to bake", [nap, up(house, :baking, moonset + 1)])
    }
    9..=11 => plan_of("stay up late", [up(house, pastime, 4 + rng.below(4)), bed(house)])
    else => plan_of("go to bed", [up(house, pastime, rng.below(4)), bed(house)])
  }

  (plan, none)
}

fn outing(house: House, evening: Spell, edit roads: Roads, edit rng: Rng) -> (Plan, Errand?) {
  errand = Errand.all[rng.below(Errand.all.size)]
  valley = Valley.all[house.address.valley]
  returns = evening.until + 4 + rng.below(2)

  var spells: List<Spell> = [evening]
  for hour in evening.until..returns {
    place = dark_place(errand, valley, edit roads, edit rng)
    spells.push(Spell { place, doing: errand.doing, until: hour + 1 })
  }

  place = lit_place(errand, house, edit roads, edit rng)
  lit = plan_of(errand.lit_purpose, [
    Spell { place, doing: errand.lit_doing, until: 3 },
    bed(house),
  ])

  // These are the hours in which they are wishing. Before that they are under a roof, and once they
  // are on their way home to bed, the light has nothing to offer.
  fork = Fork { first: evening.until - 1, last: returns - 2, plan: lit }
  (Plan { ..plan_of(errand.purpose, spells + [bed(house)]), forks: [fork] }, errand)
}

// Somewhere that an errand might take someone for an hour, in the dark.
fn dark_place(errand: Errand, valley: Valley, edit roads: Roads, edit rng: Rng) -> StepId {
  match errand {
    :eels => spot(valley.mere().moved(rng.below(560) - 280, -205), 12, edit roads, edit rng)
    :hay => spot(valley.meadow(), 150, edit roads, edit rng)
    :stray => spot(valley.fell().moved(0, 200), 330, edit roads, edit rng)
    :stroll => on_the_road(valley, 1000, edit rng)
    :cart => on_the_road(valley, 2900, edit rng)
  }
}

fn lit_place(errand: Errand, house: House, edit roads: Roads, edit rng: Rng) -> StepId {
  valley = Valley.all[house.address.valley]
  match errand {
    :eels => house.inside
    :hay => spot(valley.meadow().moved(130, 150), 190, edit roads, edit rng)
    :stroll => spot(valley.green().moved(0, 60), 130, edit roads, edit rng)
    :stray | :cart => dark_place(errand, valley, edit roads, edit rng)
  }
}

fn spot(around: Point, spread: Int, edit roads: Roads, edit rng: Rng) -> StepId {
  at = near(around, spread, edit rng)
  roads.lay(atlas.nearest(at), at, 55)
}

const public_roads = atlas.ways.filter(way => way.is_public()).flat_map(way => way.line)

// Somewhere on a public road, from half of `range` to all of it away from the valley's green.
fn on_the_road(valley: Valley, range: Int, edit rng: Rng) -> StepId {
  loop {
    at = public_roads[rng.below(public_roads.size)]
    if range / 2 < at.distance(valley.green()) <= range { return atlas.nearest(at) }
  }
}
