// The nights of the strangers. Most go to bed, and the rest have one of five reasons to be out.
import random { Rng }
import ../rules/doing { Doing }
import ../rules/ground { Point }
import ../rules/hours { moonset }
import ../rules/plan { Fork, Plan, Stop }
import ../rules/roads { Roads, StepId }
import ./atlas { House, atlas }
import ./curves { near }
import ./places { Valley }

// Each errand is one thing in the dark, and another once the light has found it.
table Errand | purpose: Str                     | doing: Doing | lit_purpose: Str               | lit_doing: Doing {
  eels       | "fish for eels while it’s dark"  | :fishing     | "give up on the eels"          | :sitting_up
  hay        | "see if there’s light to mow by" | :waiting     | "mow by moonlight"             | :mowing
  stray      | "look for a stray on the fell"   | :searching   | "sit a while, now it’s found"  | :resting
  stroll     | "walk until sleep comes"         | :walking     | "dance on the green"           | :dancing
  cart       | "lead a cart along the road"     | :walking     | "pull up and look at the moon" | :resting
}

// Someone is `doing` something at a place until an hour strikes.
data Spell { place: StepId, doing: Doing, until: Int }

// Turns spells into a stop for each hour. Whatever comes last goes on until morning.
fn plan_of(purpose: Str, spells: [Spell]) -> Plan {
  var stops = List<Stop>()
  for spell in spells {
    while stops.size < spell.until { stops.push(Stop { place: spell.place, doing: spell.doing }) }
  }

  Plan { purpose, morning: stops[stops.size - 1], stops }
}

fn bed(house: House) -> Spell {
  Spell { place: house.inside, doing: :asleep, until: moonset + 1 }
}

fn fireside(house: House, until: Int) -> Spell {
  Spell { place: house.inside, doing: :sitting_up, until }
}

pub fn sit_up(house: House) -> Plan { plan_of("sit up all night", [fireside(house, moonset + 1)]) }

// A plan for someone who lives in this house. It may lay a few footsteps to a spot of their own.
pub fn stranger(house: House, edit roads: Roads, edit rng: Rng) -> Plan {
  match rng.below(20) {
    0..=6 => outing(Errand.all[rng.below(Errand.all.size)], house, edit roads, edit rng)
    7 => plan_of("be up early to bake", [
      Spell { ..bed(house), until: 5 + rng.below(3) },
      Spell { ..bed(house), doing: :baking },
    ])
    8 => plan_of("finish a book", [fireside(house, 4 + rng.below(4)), bed(house)])
    else => plan_of("go to bed", [fireside(house, rng.below(4)), bed(house)])
  }
}

fn outing(errand: Errand, house: House, edit roads: Roads, edit rng: Rng) -> Plan {
  valley = Valley.all[house.address.valley]
  (dark_place, lit_place) = places_for(errand, valley, house, edit roads, edit rng)
  leaves = 1 + rng.below(3)
  returns = leaves + 4 + rng.below(2)

  there = Spell { place: dark_place, doing: errand.doing, until: returns }
  lit = plan_of(errand.lit_purpose, [
    Spell { place: lit_place, doing: errand.lit_doing, until: 3 },
    bed(house),
  ])

  // Once someone is on their way home to bed, the light has nothing to offer.
  fork = Fork { first: 0, last: returns - 2, plan: lit }
  Plan { ..plan_of(errand.purpose, [fireside(house, leaves), there, bed(house)]), forks: [fork] }
}

// Where an errand takes someone in the dark, and where it takes them in the light.
fn places_for(
  errand: Errand,
  valley: Valley,
  house: House,
  edit roads: Roads,
  edit rng: Rng,
) -> (StepId, StepId) {
  match errand {
    :eels => (
      spot(valley.mere().moved(rng.below(440) - 220, -205), 12, edit roads, edit rng),
      house.inside,
    )
    :hay => (
      spot(valley.meadow(), 80, edit roads, edit rng),
      spot(valley.meadow().moved(130, 150), 190, edit roads, edit rng),
    )
    :stray => {
      place = spot(valley.fell(), 330, edit roads, edit rng)
      (place, place)
    }
    :stroll => (
      on_the_road(valley, 900, edit rng),
      spot(valley.green().moved(0, 60), 110, edit roads, edit rng),
    )
    :cart => {
      place = on_the_road(valley, 2900, edit rng)
      (place, place)
    }
  }
}

fn spot(around: Point, spread: Int, edit roads: Roads, edit rng: Rng) -> StepId {
  at = near(around, spread, edit rng)
  roads.lay(atlas.nearest(at), at, 55)
}

// Somewhere on a public road, no more than `range` from the valley's green.
fn on_the_road(valley: Valley, range: Int, edit rng: Rng) -> StepId {
  spots = atlas.ways
    .filter(way => way.is_public())
    .flat_map(way => way.line)
    .filter(at => range / 2 < at.distance(valley.green()) <= range)
  atlas.nearest(spots[rng.below(spots.size)])
}
