// What the moon says around the endings at moonset, when she is close again.
import ../country/people { first_name }
import ../country/spots { whereabouts }
import ../rules/endings { Cause, Ending }
import ../rules/family
import ../rules/held { Detail, Held }
import ../rules/hours { height_at }
import ../rules/night { Night }
import ../rules/summary { summarize }
import ./english { capitalized, listed, number }
import ./voice

pub fn choice(cause: Cause, name: Str) -> Text {
  height = height_at(cause.hour)
  who = if cause.turned == 1 {
    "One person changed their plans, and it was {name}."
  } else {
    "{capitalized(number(cause.turned))} people changed their plans, and {name} was one."
  }

  looking = "looking at {voice.in_sight(height).lower_ascii()}"
  place = whereabouts(cause.light, height)
  "At {voice.clock(cause.hour)}, {looking}, I let my light fall {place}. {who}"
}

// This is said in place of a choice, of someone who never turned.
pub fn kept_plan(ending: Ending) -> Text? {
  purpose = try ending.kept
  "Nothing that I did changed {first_name(ending.detail)}’s plan, which was to {purpose}."
}

// The neighbours' details that weren't held.
pub fn lost(held: Held) -> Text? {
  things =
    Detail.all.filter(it => not family.has_detail(it) and not held.has(it)).map(it => "{it.thing}")
  if things.is_empty() { return none }
  "I once saw {listed(things)} going out into the lane. I didn’t hold on, so that’s all I know."
}

pub fn farewell(night: Night) -> Text {
  all = summarize(night.lives, :everyone, :country)
  changed = if all.turned == 0 { "not one" } else { number(all.turned) }
  """
    Of the {number(all.people)} people in the country, {changed} had a change of plan tonight because
    of me. They all have kitchens, and I only had time for this one.
    """
}
