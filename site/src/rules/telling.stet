// All that the moon may say of what people are doing while she is above the kitchen: a summary of
// each group in sight, and a glimpse of each detail that she holds.
import ./held { Detail, Held }
import ./hours { Height }
import ./life { Address, Life }
import ./night { Night }
import ./summary { Group, Summary, is_true_of, summarize }

// The kitchen is in street 0 of valley 0, and the valleys next to that are numbered 1 and 2.
const near_valleys = 3

// A held detail, seen from close by. `why` is there if its owner changed plans in the last hour.
pub data Glimpse { detail: Detail, why: Text?, closely: Text }

pub data Telling { summaries: List<Summary>, glimpses: List<Glimpse> }

// The group that someone is counted in from this height, or none if their home is out of sight.
pub fn group_of(home: Address, height: Height) -> Group? {
  match height {
    :households if home.street == 0 => :house(home.house)
    :streets if home.valley == 0 => :street(home.street)
    :valleys if home.valley < near_valleys => :valley(home.valley)
    :country => :everyone
    else => none
  }
}

fn groups_in_sight(lives: [Life], height: Height) -> List<Group> {
  claim every life in lives {
    if group_of(life.person.home, height) is some(group) { result.has(group) }
  }

  claim every j in 0..result.size {
    every i in 0..j { result[i] != result[j] }
  }

  var groups = List<Group>()
  for life in lives {
    group = group_of(life.person.home, height) else continue
    if not groups.has(group) { groups.push(group) }
  }

  groups
}

fn glimpse(night: Night, detail: Detail) -> Glimpse {
  life = night.lives[detail.owner]
  why = life.turn_in(night.hour() - 1).map(turn => turn.why)
  Glimpse { detail, why, closely: life.now.closely }
}

pub fn tell(night: Night, held: Held) -> Telling {
  claim every summary in result.summaries { is_true_of(summary, night.lives, night.height()) }

  // Everyone whose home is in sight is in a summary.
  claim every life in night.lives {
    if group_of(life.person.home, night.height()) is some(group) {
      group.has(life.person.home) and result.summaries.any(summary => summary.group == group)
    }
  }

  // The held details are seen closely, as they really are, and nothing else is.
  claim result.glimpses.map(it => it.detail) == held.details and result.glimpses.size <= 3
  claim every it in result.glimpses { it.closely == night.lives[it.detail.owner].now.closely }

  groups = groups_in_sight(night.lives, night.height())
  Telling {
    summaries: groups.map(group => summarize(night.lives, group, night.height())),
    glimpses: held.details.map(detail => glimpse(night, detail)),
  }
}
