// How each person's wish stands. It's worked out from their plan and their turns, and isn't kept.
import ./errand { Wish }
import ./ground { Light }
import ./hours { Hour, moonset }
import ./life { Life }
import ./night { Night }
import ./roads { Roads }

// `lit` has the hour in which the light reached them, and `unlit` means that it's too late for
// that.
pub type Standing = to_come | wishing | lit(hour: Int) | unlit

// This is for the life as it was when `hour` struck. Only someone with an errand has a wish.
pub fn standing_of(life: Life, hour: Hour) -> Standing? {
  claim (result is none) == (life.person.errand is none)

  if life.person.errand is none { return none }
  if life.turns.first() is some(turn) { return Standing.lit(turn.hour) }
  if hour == moonset { return Standing.unlit }
  if life.plan.forks.any(fork => fork.is_open(hour)) { return Standing.wishing }
  if life.plan.forks.any(fork => fork.first > hour) { Standing.to_come } else { Standing.unlit }
}

pub fn wish_of(life: Life) -> Wish? { life.person.errand.map(errand => errand.wish()) }

pub fn is_wishing(life: Life, hour: Hour) -> Bool { standing_of(life, hour) == Standing.wishing }

pub fn has_got_wish(life: Life, hour: Hour) -> Bool {
  match standing_of(life, hour) {
    some(:lit(_)) => wish_of(life) == Wish.light
    some(:unlit) => wish_of(life) == Wish.dark
    else => false
  }
}

// How many wishes there are of each kind.
pub data Tally { light: Int, dark: Int }

pub fn Tally.is_empty(self) -> Bool { @light == 0 and @dark == 0 }

// Counts the wishes of those who pass a test.
pub fn tally(lives: [Life], is_counted: fn(Life) -> Bool) -> Tally {
  Tally {
    light: lives.count(life => wish_of(life) == Wish.light and is_counted(life)),
    dark: lives.count(life => wish_of(life) == Wish.dark and is_counted(life)),
  }
}

// Those who are wishing and whom this light would reach, wherever they live.
pub fn wishing_in_light(night: Night, light: Light?, roads: Roads) -> Tally {
  hour = night.hour()
  beam = light else return Tally { light: 0, dark: 0 }
  tally(night.lives, life => {
    is_wishing(life, hour) and life.path(hour, roads).any(step => step.is_lit_by(beam))
  })
}

// The wishes that an earlier hour's light settled. It granted those for light, and spoiled the
// rest.
pub fn settled_by_light(night: Night, hour: Int) -> Tally {
  tally(night.lives, life => standing_of(life, night.hour()) == Standing.lit(hour))
}
