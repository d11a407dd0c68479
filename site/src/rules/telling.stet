// What the moon sees and hears as an hour strikes: a summary of each group in sight, a count of
// their wishes, and a glimpse of each detail that she holds. What she may say of the plans that her
// last light changed is in new_plans.stet.
import ./errand { Errand }
import ./ground { Light }
import ./held { Detail, Held }
import ./hours { Height }
import ./life { Address, Life, is_reached }
import ./night { Night }
import ./roads { Roads }
import ./summary { Group, Summary, is_true_of, summarize }
import ./wish { Tally, is_wishing, tally, wants_dark, wants_light }

// The kitchen is in street 0 of valley 0, and the valleys next to that are numbered 1 and 2.
const near_valleys = 3

// A held detail, seen from close by. `why` is there if its owner changed plans in the last hour.
pub data Glimpse { detail: Detail, why: Text?, closely: Text }

// How many people on one errand are wishing.
pub data Asking { errand: Errand, people: Int }

// `errands` is empty when the moon is too high to hear what the wishes are for.
pub data Heard { wishes: Tally, errands: List<Asking> }

pub data Telling { summaries: List<Summary>, heard: Heard, glimpses: List<Glimpse> }

// The kitchen is told word for word. Above it, the moon sees its lane, its valley, the valleys next
// to that, and then every home.
spec fn is_in_sight(home: Address, height: Height) -> Bool {
  (height == :households and home.street == 0)
    or (height == :streets and home.valley == 0)
    or (height == :valleys and home.valley <= 2)
    or height == :country
}

// Each height has its own size of group, and nothing smaller can be told apart from there.
spec fn is_told_from(group: Group, height: Height) -> Bool {
  match group {
    :house(_) => height == :households
    :street(_) => height == :streets
    :valley(_) => height == :valleys
    :everyone => height == :country
  }
}

// The group that someone is counted in from this height, or none if their home is out of sight.
pub fn group_of(home: Address, height: Height) -> Group? {
  claim (result is not none) == is_in_sight(home, height)
  claim if result is some(group) { group.has(home) and is_told_from(group, height) }

  match height {
    :households if home.street == 0 => :house(home.house)
    :streets if home.valley == 0 => :street(home.street)
    :valleys if home.valley < near_valleys => :valley(home.valley)
    :country => :everyone
    else => none
  }
}

fn groups_in_sight(lives: [Life], height: Height) -> List<Group> {
  claim every life in lives {
    if group_of(life.person.home, height) is some(group) { result.has(group) }
  }

  claim every group in result {
    any life in lives { group_of(life.person.home, height) == group }
  }

  claim every j in 0..result.size {
    every i in 0..j { result[i] != result[j] }
  }

  var groups = List<Group>()
  for life in lives {
    group = group_of(life.person.home, height) else continue
    if not groups.has(group) { groups.push(group) }
  }

  groups
}

fn glimpse(night: Night, detail: Detail) -> Glimpse {
  life = night.lives[detail.owner]
  why = life.turn_in(night.hour() - 1).map(turn => turn.why)
  Glimpse { detail, why, closely: life.now.closely }
}

// Whether someone is wishing, and has their home in one of this hour's summaries.
spec fn is_heard(life: Life, night: Night) -> Bool {
  is_wishing(life, night.hour()) and is_in_sight(life.person.home, night.height())
}

spec fn count_heard(night: Night, errand: Errand) -> Int {
  night.lives.count(life => is_heard(life, night) and life.person.errand == errand)
}

fn hear(night: Night) -> Heard {
  claim result.wishes.light == night.lives.count(it => is_heard(it, night) and wants_light(it))
  claim result.wishes.dark == night.lives.count(it => is_heard(it, night) and wants_dark(it))

  // From midnight to two she hears no errand. Otherwise she hears each that has a wisher, once.
  claim every it in result.errands { it.people == count_heard(night, it.errand) }
  claim every errand: Errand {
    result.errands.any(it => it.errand == errand)
      == (night.past.size is not 3..=5 and count_heard(night, errand) > 0)
  }

  claim every j in 0..result.errands.size {
    every i in 0..j { result.errands[i].errand != result.errands[j].errand }
  }

  wishes = tally(night.lives, life => can_hear(life, night))
  if not night.height().can_hear_errands() { return Heard { wishes, errands: [] } }
  errands = Errand.all.map(errand => asking(night, errand))
  Heard { wishes, errands: errands.filter(it => it.people > 0) }
}

fn asking(night: Night, errand: Errand) -> Asking {
  claim result.errand == errand and result.people == count_heard(night, errand)

  people = night.lives.count(life => life.person.errand == errand and can_hear(life, night))
  Asking { errand, people }
}

fn can_hear(life: Life, night: Night) -> Bool {
  is_wishing(life, night.hour()) and group_of(life.person.home, night.height()) is not none
}

pub fn tell(night: Night, held: Held) -> Telling {
  claim every summary in result.summaries { is_true_of(summary, night.lives, night.height()) }

  // Everyone whose home is in sight is in a summary.
  claim every life in night.lives {
    if group_of(life.person.home, night.height()) is some(group) {
      group.has(life.person.home) and result.summaries.any(summary => summary.group == group)
    }
  }

  // There is no other summary: each is of this height's size of group, with a home that's in sight.
  claim every summary in result.summaries {
    is_told_from(summary.group, night.height()) and any life in night.lives {
      summary.group.has(life.person.home) and is_in_sight(life.person.home, night.height())
    }
  }

  // Nobody is in two summaries.
  claim every life in night.lives {
    every j, later in result.summaries {
      every earlier in result.summaries[..j] {
        not (earlier.group.has(life.person.home) and later.group.has(life.person.home))
      }
    }
  }

  claim result.heard == hear(night)

  // The held details are seen closely, as they really are, and nothing else is.
  claim result.glimpses.map(it => it.detail) == held.details and result.glimpses.size <= 3
  claim every it in result.glimpses { it.closely == night.lives[it.detail.owner].now.closely }

  // A reason is given just when its owner turned in the last hour, and it's the reason for that
  // turn.
  claim every it in result.glimpses {
    turns = night.lives[it.detail.owner].turns
    (it.why is not none) == turns.any(turn => turn.hour == night.past.size - 1)
      and turns.all(turn => turn.hour != night.past.size - 1 or it.why == turn.why)
  }

  groups = groups_in_sight(night.lives, night.height())
  Telling {
    summaries: groups.map(group => summarize(night.lives, group, night.height())),
    heard: hear(night),
    glimpses: held.details.map(detail => glimpse(night, detail)),
  }
}

// The held details whose owners the light would reach. Of anyone else, the moon has only a count.
pub fn held_in_light(night: Night, held: Held, light: Light?, roads: Roads) -> List<Detail> {
  claim every detail: Detail {
    result.has(detail)
      == (held.has(detail) and is_reached(night.lives[detail.owner], night.hour(), light, roads))
  }

  held.details.filter(detail => night.lives[detail.owner].is_reached_by(night.hour(), light, roads))
}
