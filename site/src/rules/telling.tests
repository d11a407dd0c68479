import ./doing { Doing }
import ./ground { point }
import ./life { Person }
import ./plan { Plan, Stop }

fn life(id: Int, doing: Doing, valley: Int, street: Int, house: Int) -> Life {
  stop = Stop { place: 0, doing, closely: "person {id}" }
  person = Person { id, name: "", home: Address { valley, street, house } }
  Life(person, Plan { purpose: "", stops: [stop], morning: stop })
}

fn told_at(hour: Int, held: Held = Held()) -> Telling {
  night = Night([
    life(0, :fishing, 0, 0, 0),
    life(1, :asleep, 0, 0, 0),
    life(2, :baking, 0, 0, 1),
    life(3, :mowing, 0, 1, 2),
    life(4, :asleep, 2, 2, 3),
    life(5, :asleep, 3, 3, 4),
  ])

  tell(night.after(List.filled(hour, none), Roads(point(0, 0))), held)
}

fn counts_at(hour: Int) -> List<Text> {
  told_at(hour).summaries.map(it => it.counts.map(n => "{n.people} {n.doing.name}").join(", "))
}

test "each hour takes in more people, and says less about them" {
  expect counts_at(1) == ["1 asleep, 1 fishing", "1 baking"]
  expect counts_at(2) == ["1 asleep, 1 fishing, 1 indoors", "1 mowing"]
  expect counts_at(3) == ["1 asleep, 1 indoors, 2 outdoors", "1 asleep"]
  expect counts_at(4) == ["3 asleep, 3 awake"]
  expect counts_at(7) == counts_at(1)
}

test "only what is held is glimpsed" {
  var held = Held()
  expect told_at(4, held: held).glimpses.is_empty()
  held.toggle(:ticket, 0)
  expect told_at(4, held: held).glimpses.map(it => it.closely) == ["person 2"]
}
