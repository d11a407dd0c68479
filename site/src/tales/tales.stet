// The people who carry the details, in the order of their ids.
import ../rules/plan { Plan }
import ./ida
import ./joss
import ./kit
import ./nan
import ./neighbours

pub data Tale { first_name: Text, house: Int, plan: Plan }

pub fn all() -> List<Tale> {
  [
    Tale { first_name: "Joss", house: 0, plan: joss.plan() },
    Tale { first_name: "Kit", house: 0, plan: kit.plan() },
    Tale { first_name: "Ida", house: 0, plan: ida.plan() },
    Tale { first_name: "Nan", house: 0, plan: nan.plan() },
    Tale { first_name: "Wilf", house: neighbours.dunnocks, plan: neighbours.wilf() },
    Tale { first_name: "Ezra", house: neighbours.sallows, plan: neighbours.ezra() },
    Tale { first_name: "Martha", house: neighbours.okes, plan: neighbours.martha() },
  ]
}
