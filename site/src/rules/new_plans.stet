// What those whom the last light turned now mean to do, as far as the moon may say.
import ./held { Held }
import ./life { Life }
import ./night { Night }

// How many people have taken up one plan.
pub data Shared { purpose: Text, people: Int }

// `untold` is how many turned to a plan that the moon can't make out from where she is.
pub data NewPlans { told: List<Shared>, untold: Int }

fn has_just_turned(life: Life, night: Night) -> Bool { life.turn_in(night.hour() - 1) is not none }

// A stranger's new plan gives away what their wish was for, and anyone else's is a close report.
fn can_make_out(life: Life, night: Night, held: Held) -> Bool {
  night.is_over()
    or held.details.any(detail => detail.owner == life.person.id)
    or (life.person.errand is not none and night.height() is not :valleys | :country)
}

pub fn new_plans(night: Night, held: Held) -> NewPlans {
  var told = List<Shared>(), untold = 0
  for life in night.lives {
    if not has_just_turned(life, night) { continue }
    if not can_make_out(life, night, held) {
      untold += 1
    } else if told.find_where(it => it.purpose == life.plan.purpose) is some(at) {
      told[at].people += 1
    } else {
      told.push(Shared { purpose: life.plan.purpose, people: 1 })
    }
  }

  told.sort_by(it => (-it.people, it.purpose[..]))
  NewPlans { told, untold }
}
