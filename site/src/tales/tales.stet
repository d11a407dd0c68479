// The people who carry the details, in the order of their ids.
import ../country/homes
import ../rules/family { Tolley }
import ../rules/plan { Plan }
import ./ida
import ./joss
import ./kit
import ./nan
import ./neighbours

pub data Tale { first_name: Text, house: Int, plan: Plan }

pub fn all() -> List<Tale> {
  tolleys = Tolley.all.map(it => Tale {
    first_name: it.first_name,
    house: homes.tolleys,
    plan: plan_of(it),
  })

  tolleys + [
    Tale { first_name: "Wilf", house: homes.dunnocks, plan: neighbours.wilf() },
    Tale { first_name: "Ezra", house: homes.sallows, plan: neighbours.ezra() },
    Tale { first_name: "Martha", house: homes.okes, plan: neighbours.martha() },
  ]
}

fn plan_of(tolley: Tolley) -> Plan {
  match tolley {
    :joss => joss.plan()
    :kit => kit.plan()
    :ida => ida.plan()
    :nan => nan.plan()
  }
}
