// What the moon can say about many people at once. It's always counted afresh from their lives.
import ./doing { Doing }
import ./hours { Height }
import ./life { Address, Life }

// People are counted with their home, wherever they have got to.
pub type Group = house(Int) | street(Int) | valley(Int) | everyone

pub fn Group.has(self, home: Address) -> Bool {
  spec groups = [Group.house(home.house), :street(home.street), :valley(home.valley), :everyone]
  claim result == groups.has(self)

  match self {
    :house(house) => home.house == house
    :street(street) => home.street == street
    :valley(valley) => home.valley == valley
    :everyone => true
  }
}

pub data Count { doing: Doing, people: Int }

// `turned` is how many of them have changed their plans so far tonight.
pub data Summary { group: Group, people: Int, counts: List<Count>, turned: Int }

pub spec fn is_true_of(summary: Summary, lives: [Life], height: Height) -> Bool {
  members = lives.filter(life => summary.group.has(life.person.home))
  counts = summary.counts

  // The total is right, and so is each count.
  summary.people == members.size
    and summary.turned == members.count(life => not life.turns.is_empty())
    and counts.all(
      count => count.people > 0
        and count.people == members.count(life => life.now.doing.seen_from(height) == count.doing)
    )
    // Nobody is left out, and nobody is counted twice.
    and members.all(life => counts.any(count => count.doing == life.now.doing.seen_from(height)))
    and (every j in 0..counts.size {
      every i in 0..j { counts[i].doing != counts[j].doing }
    })
}

pub fn summarize(lives: [Life], group: Group, height: Height) -> Summary {
  claim result.group == group and is_true_of(result, lives, height)

  members = lives.filter(life => group.has(life.person.home))
  var counts = List<Count>()
  for at, doing in Doing.all {
    invariant every life in members {
      seen = life.now.doing.seen_from(height)
      Int(seen) >= at or counts.any(count => count.doing == seen)
    }

    people = members.count(life => life.now.doing.seen_from(height) == doing)
    if people > 0 { counts.push(Count { doing, people }) }
  }

  turned = members.count(life => not life.turns.is_empty())
  Summary { group, people: members.size, counts, turned }
}
