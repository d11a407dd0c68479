// How one person's wish stands. It's worked out from their plan and their turns, and isn't kept.
import ./errand { Wish }
import ./hours { Hour, moonset }
import ./life { Life }

// `lit` has the hour in which the light reached them, and `unlit` means that it's too late for
// that.
pub type Standing = to_come | wishing | lit(hour: Int) | unlit

// This is for the life as it was when `hour` struck. Only someone with an errand has a wish.
pub fn standing_of(life: Life, hour: Hour) -> Standing? {
  claim (result is none) == (life.person.errand is none)

  if life.person.errand is none { return none }
  if life.turns.first() is some(turn) { return Standing.lit(turn.hour) }
  if hour == moonset { return Standing.unlit }
  if life.plan.forks.any(fork => fork.is_open(hour)) { return Standing.wishing }
  if life.plan.forks.any(fork => fork.first > hour) { Standing.to_come } else { Standing.unlit }
}

// What someone is wishing for in this hour, if anything.
pub fn wishing_for(life: Life, hour: Hour) -> Wish? {
  if standing_of(life, hour) == Standing.wishing {
    life.person.errand.map(it => it.wish())
  } else {
    none
  }
}

pub fn has_got_wish(life: Life, hour: Hour) -> Bool {
  errand = life.person.errand else return false
  match errand.wish() {
    :light => standing_of(life, hour) is some(:lit(_))
    :dark => standing_of(life, hour) is some(:unlit)
  }
}

// How many wishes there are of each kind.
pub data Tally { light: Int, dark: Int }

pub fn Tally.is_empty(self) -> Bool { @light == 0 and @dark == 0 }

pub fn tally_wishing(lives: [Life], hour: Hour) -> Tally {
  Tally {
    light: lives.count(life => wishing_for(life, hour) == Wish.light),
    dark: lives.count(life => wishing_for(life, hour) == Wish.dark),
  }
}
