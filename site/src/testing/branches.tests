// Finds every way that one person's night can go.
import ../country/atlas { atlas }
import ../rules/ground { Point }
import ../rules/held { Detail }
import ../rules/life { Life, Person }
import ../rules/night { Night }
import ../rules/plan { Plan }
import ../tales/tales

// A plan, and every plan that light could lead to from it.
pub fn branches_of(plan: Plan) -> List<Plan> {
  [plan] + plan.forks.flat_map(fork => branches_of(fork.plan))
}

// Every night that the moon could give one person. Each hour she leaves them dark, or lights a
// footstep of their path if there's one in her sight.
fn every_night(night: Night) -> List<Night> {
  if night.is_over() { return [night] }
  life = night.lives[0]
  var aims: List<Point?> = [none]
  if life.plan.forks.any(fork => fork.is_open(night.hour())) {
    step = life.path(night.hour(), atlas.roads)
      .first_where(step => step.is_lit_by(night.height().light_on(step.at)))
    if step is some(found) { aims.push(found.at) }
  }

  aims.flat_map(aim => every_night(night.after([aim], atlas.roads)))
}

// Those nights for whoever carries a detail, who is the only person in them.
pub fn nights_of(detail: Detail) -> List<Night> {
  tale = tales.all()[detail.owner]
  person = Person { id: 0, name: tale.first_name, home: atlas.houses[tale.house].address }
  every_night(Night([Life(person, tale.plan)]))
}
