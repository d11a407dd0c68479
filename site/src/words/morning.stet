// What the moon learns at moonset, when she is close again.
import ../country/people { first_name }
import ../country/spots { whereabouts }
import ../rules/held { Detail, Held }
import ../rules/hours { height_at }
import ../rules/life { Turn }
import ../rules/night { Night }
import ../rules/summary { summarize }
import ./english { capitalized, listed, number }
import ./voice

// A choice that the moon made, and what it meant to one person.
pub data Cause { choice: Text, why: Text }

// `kept` is there for someone who never changed their plan.
pub data Ending { key detail: Detail, causes: List<Cause>, kept: Text?, scene: Text }

// The Tolleys, in the order in which their endings are told.
const family: List<Detail> = [:bell, :ribbon, :ticket, :jar]

// The kitchen is close, so all four are seen. The neighbours are seen only if they were held.
pub fn endings(night: Night, held: Held) -> List<Ending> {
  claim every it in result { family.has(it.detail) or held.has(it.detail) }
  claim every it in result { it.scene == night.lives[it.detail.owner].now.closely }

  neighbours = held.details.filter(detail => not family.has(detail))
  (family + neighbours).map(detail => ending(night, detail))
}

fn ending(night: Night, detail: Detail) -> Ending {
  life = night.lives[detail.owner]
  name = first_name(detail)
  kept = "Nothing that I did changed {name}’s plan, which was to {life.plan.purpose}."
  Ending {
    detail,
    causes: life.turns.map(turn => Cause { choice: choice(night, turn, name), why: turn.why }),
    kept: if life.turns.is_empty() { kept } else { none },
    scene: life.now.closely,
  }
}

fn choice(night: Night, turn: Turn, name: Str) -> Text {
  light = night.past[turn.hour].light else panic("only light can turn someone")
  height = height_at(turn.hour)
  turned = night.count_turned(turn.hour)
  who = if turned == 1 {
    "One person changed their plans, and it was {name}."
  } else {
    "{capitalized(number(turned))} people changed their plans, and {name} was one."
  }

  looking = "looking at {voice.in_sight(height).lower_ascii()}"
  "At {voice.clock(turn.hour)}, {looking}, I let my light fall {whereabouts(light, height)}. {who}"
}

// The neighbours' details that weren't held.
pub fn lost(held: Held) -> Text? {
  things = Detail.all.filter(it => not family.has(it) and not held.has(it)).map(it => "{it.thing}")
  if things.is_empty() { return none }
  "I once saw {listed(things)} going out into the lane. I didn’t hold on, so that’s all I know."
}

pub fn farewell(night: Night) -> Text {
  all = summarize(night.lives, :everyone, :country)
  changed = if all.turned == 0 { "not one" } else { number(all.turned) }
  """
    Of the {number(all.people)} people in the country, {changed} had a change of plan tonight because
    of me. They all have kitchens, and I only had time for this one.
    """
}
