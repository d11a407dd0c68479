// How each person's wish stands. It's worked out from their plan and their turns, and isn't kept.
import ./errand { Wish }
import ./ground { Light }
import ./hours { Hour, moonset }
import ./life { Life, is_reached }
import ./night { Night }
import ./roads { Roads }

// `lit` has the hour in which the light reached them, and `unlit` means that it's too late for
// that.
pub type Standing = to_come | wishing | lit(hour: Int) | unlit

// This is for the life as it was when `hour` struck. Only someone with an errand has a wish.
pub fn standing_of(life: Life, hour: Hour) -> Standing? {
  claim (result is none) == (life.person.errand is none)

  // No wish is left open at moonset.
  claim if hour == 8 { result is not some(:to_come | :wishing) }

  if life.person.errand is none { return none }
  if life.turns.first() is some(turn) { return Standing.lit(turn.hour) }
  if hour == moonset { return Standing.unlit }
  if life.plan.forks.any(fork => fork.is_open(hour)) { return Standing.wishing }
  if life.plan.forks.any(fork => fork.first > hour) { Standing.to_come } else { Standing.unlit }
}

// What an hour can do to a wish. It's put down to that hour's light just if the light reached their
// path while they were wishing.
pub spec fn settles_once(
  before: Life,
  after: Life,
  hour: Hour,
  light: Light?,
  roads: Roads,
) -> Bool {
  (was, now) = (standing_of(before, hour), standing_of(after, min(hour + 1, 8)))
  if is_wishing(before, hour) and is_reached(before, hour, light, roads) {
    return now == Standing.lit(hour)
  }

  // Nobody has a wish taken back, or is told that it's too late and then given another chance.
  if was is some(:lit(_) | :unlit) { now == was } else { now is not some(:lit(_)) }
}

pub fn wish_of(life: Life) -> Wish? { life.person.errand.map(errand => errand.wish()) }

pub spec fn wants_light(life: Life) -> Bool { life.person.errand is some(:hay | :stray | :stroll) }
pub spec fn wants_dark(life: Life) -> Bool { life.person.errand is some(:eels | :cart) }

// Someone with an errand is wishing until they turn, in each hour in which light could turn them.
pub fn is_wishing(life: Life, hour: Hour) -> Bool {
  spec could_turn = hour < 8 and life.plan.forks.any(it => it.first <= hour <= it.last)
  claim result == (life.person.errand is not none and life.turns.is_empty() and could_turn)

  standing_of(life, hour) == Standing.wishing
}

pub spec fn is_granted(life: Life, hour: Hour) -> Bool {
  (wants_light(life) and standing_of(life, hour) is some(:lit(_)))
    or (wants_dark(life) and standing_of(life, hour) is some(:unlit))
}

pub fn has_got_wish(life: Life, hour: Hour) -> Bool {
  claim result == is_granted(life, hour)

  match standing_of(life, hour) {
    some(:lit(_)) => wish_of(life) == Wish.light
    some(:unlit) => wish_of(life) == Wish.dark
    else => false
  }
}

// How many wishes there are of each kind.
pub data Tally { light: Int, dark: Int }

pub fn Tally.is_empty(self) -> Bool { @light == 0 and @dark == 0 }

// Counts the wishes of those who pass a test.
pub fn tally(lives: [Life], is_counted: fn(Life) -> Bool) -> Tally {
  Tally {
    light: lives.count(life => wish_of(life) == Wish.light and is_counted(life)),
    dark: lives.count(life => wish_of(life) == Wish.dark and is_counted(life)),
  }
}

pub spec fn counts_wishes_reached(
  wishes: Tally,
  night: Night,
  light: Light?,
  roads: Roads,
) -> Bool {
  hour = night.hour()
  wishes.light == night.lives.count(
    it => wants_light(it) and is_wishing(it, hour) and is_reached(it, hour, light, roads)
  )
    and wishes.dark == night.lives.count(
      it => wants_dark(it) and is_wishing(it, hour) and is_reached(it, hour, light, roads)
    )
}

// Those who are wishing and whom this light would reach, wherever they live.
pub fn wishing_in_light(night: Night, light: Light?, roads: Roads) -> Tally {
  claim counts_wishes_reached(result, night, light, roads)

  hour = night.hour()
  if light is none { return Tally { light: 0, dark: 0 } }
  tally(night.lives, life => is_wishing(life, hour) and life.is_reached_by(hour, light, roads))
}

// The wishes that an earlier hour's light settled. It granted those for light, and spoiled the
// rest.
pub fn settled_by_light(night: Night, hour: Int) -> Tally {
  claim result.light == night.lives.count(it => wants_light(it) and it.turns.first()?.hour == hour)
  claim result.dark == night.lives.count(it => wants_dark(it) and it.turns.first()?.hour == hour)

  tally(night.lives, life => standing_of(life, night.hour()) == Standing.lit(hour))
}
