// What those whom the last light turned now mean to do, as far as the moon may say.
import ./held { Held }
import ./life { Life }
import ./night { Night }

// How many people have taken up one plan.
pub data Shared { purpose: Text, people: Int }

// `untold` is how many turned to a plan that the moon can't make out from where she is.
pub data NewPlans { told: List<Shared>, untold: Int }

fn has_just_turned(life: Life, night: Night) -> Bool { life.turn_in(night.hour() - 1) is not none }

// A stranger's new plan gives away what their wish was for, and anyone else's is a close report.
fn can_make_out(life: Life, night: Night, held: Held) -> Bool {
  night.is_over()
    or held.details.any(detail => detail.owner == life.person.id)
    or (life.person.errand is not none and night.height().can_hear_errands())
}

spec fn is_turned(life: Life, night: Night) -> Bool {
  life.turns.any(turn => turn.hour == night.past.size - 1)
}

// Whether the plan is told: anyone's at moonset, a held person's always, and that of someone with
// an errand except from midnight to two.
spec fn is_told(life: Life, night: Night, held: Held) -> Bool {
  night.past.size == 8
    or (any detail in held.details { detail.owner == life.person.id })
    or (life.person.errand is not none and night.past.size is not 3..=5)
}

spec fn is_told_with(purpose: Str, life: Life, night: Night, held: Held) -> Bool {
  is_turned(life, night) and is_told(life, night, held) and life.plan.purpose == purpose
}

pub fn new_plans(night: Night, held: Held) -> NewPlans {
  // Each number is exact, and together they come to the number who turned.
  claim every group in result.told {
    group.people > 0
      and group.people == night.lives.count(it => is_told_with(group.purpose, it, night, held))
  }

  claim result.untold
    == night.lives.count(it => is_turned(it, night) and not is_told(it, night, held))
  claim result.told.sum(it => it.people) + result.untold == night.count_turned(night.hour() - 1)

  // No plan is given twice. The largest group is first, and the alphabet settles a tie.
  claim every j, later in result.told {
    every earlier in result.told[..j] {
      earlier.purpose != later.purpose
        and earlier.people >= later.people
        and (earlier.people > later.people or earlier.purpose < later.purpose)
    }
  }

  // From midnight to two, a plan is only ever heard of through a held detail.
  claim if night.past.size is 3..=5 {
    every group in result.told {
      any life in night.lives {
        life.plan.purpose == group.purpose and held.details.any(it => it.owner == life.person.id)
      }
    }
  }

  // Until moonset, a moon who holds nothing hears only of those with errands.
  claim if night.past.size < 8 and held.details.is_empty() {
    every group in result.told {
      any life in night.lives {
        life.plan.purpose == group.purpose and life.person.errand is not none
      }
    }
  }

  var told = List<Shared>(), untold = 0
  for i, life in night.lives {
    invariant every group in told {
      group.people > 0
        and group.people
          == night.lives[..i].count(it => is_told_with(group.purpose, it, night, held))
    }

    invariant every seen in night.lives[..i] {
      if is_turned(seen, night) and is_told(seen, night, held) {
        told.any(it => it.purpose == seen.plan.purpose)
      }
    }

    invariant every j in 0..told.size {
      every k in 0..j { told[k].purpose != told[j].purpose }
    }

    invariant told.sum(it => it.people) + untold
      == night.lives[..i].count(it => is_turned(it, night))

    if not has_just_turned(life, night) { continue }
    if not can_make_out(life, night, held) {
      untold += 1
    } else if told.find_where(it => it.purpose == life.plan.purpose) is some(at) {
      told[at].people += 1
    } else {
      told.push(Shared { purpose: life.plan.purpose, people: 1 })
    }
  }

  told.sort_by(it => (-it.people, it.purpose[..]))
  NewPlans { told, untold }
}
