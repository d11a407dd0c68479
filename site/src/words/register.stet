// The lives beneath the summaries, for a reader who wants to check the moon's sums afterward.
import extra/viewers/trees { Item }
import ../country/atlas { atlas }
import ../country/homes
import ../rules/hours { Height, Hour }
import ../rules/life { Life }
import ../rules/night { Night }
import ../rules/summary { Group, summarize }
import ../rules/wish { has_got_wish, standing_of, wish_of }
import ./summaries
import ./voice

fn id_of(group: Group) -> Text {
  match group {
    :house(house) => "house {house}"
    :street(street) => "street {street}"
    :valley(valley) => "valley {valley}"
    :everyone => "everyone"
  }
}

fn parts_of(group: Group) -> List<Group> {
  addresses = atlas.houses
    .map(house => house.address)
    .filter(home => group.has(home))
    .sorted_by(home => (home.valley, home.street))
  parts: List<Group> = addresses.filter_map(home => match group {
    :everyone => Group.valley(home.valley)
    :valley(_) => Group.street(home.street)
    :street(_) => Group.house(home.house)
    :house(_) => none
  })

  Set.of(parts).keys()
}

// A group, with the groups in it, and so on down to its people. The way to the kitchen starts open.
pub fn outline(night: Night, group: Group = :everyone) -> Item {
  members = night.lives.filter(life => group.has(life.person.home))
  Item {
    id: id_of(group),
    label: summaries.name_of(group),
    detail: "{members.size} people",
    starts_open: group.has(atlas.houses[homes.tolleys].address),
    children: if group is :house(_) {
      members.map(life => Item {
        id: "person {life.person.id}",
        label: life.person.name,
        detail: life.now.doing.words,
      })
    } else {
      parts_of(group).map(part => outline(night, group: part))
    },
  }
}

// What can be said of the item with this id. A group is told as it would be from its own height.
pub fn entry(night: Night, id: Str) -> Text {
  if id == id_of(:everyone) { return group_entry(night, :everyone, :country) }
  (kind, rest) = id.cut(' ')
  number = rest?.to_int() else panic("every other id ends in a number")
  match kind {
    "person" => person_entry(night.lives[number]) + wish_entry(night.lives[number], night.hour())
    "house" => group_entry(night, :house(number), :households)
    "street" => group_entry(night, :street(number), :streets)
    "valley" => group_entry(night, :valley(number), :valleys)
    else => panic("the outline has no other kind of id")
  }
}

fn group_entry(night: Night, group: Group, height: Height) -> Text {
  "{summaries.name_of(group)}{summaries.account_of(summarize(night.lives, group, height))}"
}

fn person_entry(life: Life) -> Text {
  now = "{life.person.name} is {life.now.doing.words}."
  turn = life.turns.last() else return "{now} The plan for tonight is to {life.plan.purpose}."
  "{now} Since the light at {voice.clock(turn.hour)}, the plan has been to {life.plan.purpose}."
}

fn wish_entry(life: Life, hour: Hour) -> Text {
  (some(wish), some(standing)) = (wish_of(life), standing_of(life, hour)) else return ""
  name = life.person.name.cut(' ').0
  what = if wish == :light { "for light" } else { "for the dark" }
  is_granted = has_got_wish(life, hour)
  match standing {
    :to_come => " {name} hasn’t set out yet, and will be wishing {what}."
    :wishing => " {name} is wishing {what}."
    :lit(at) => " {name}’s wish {what} was {if is_granted { "granted" } else { "spoiled" }} by the light at {voice.clock(at)}."
    :unlit =>
      " {name}’s wish {what} {if is_granted { "has been granted" } else { "has gone unanswered" }}."
  }
}
