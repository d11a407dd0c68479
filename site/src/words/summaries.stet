// Puts a summary into words. Every number in them comes from the summary, and none is rounded.
import ../country/atlas { atlas }
import ../country/people { surname }
import ../country/places { Valley }
import ../rules/summary { Count, Group, Summary }
import ./english { capitalized, counted, listed, number }

pub fn name_of(group: Group) -> Text {
  match group {
    :house(house) => "The {surname(house)}s"
    :street(street) => atlas.streets[street].name
    :valley(valley) => Valley.all[valley].title
    :everyone => "The country"
  }
}

// What stands between a group's name and its size. These say nothing of what anyone is doing, or of
// where they have got to.
fn link(group: Group) -> Str {
  match group {
    :house(0) => ", whose kitchen it is, are"
    :house(1) => ", nearest the pump, are"
    :house(2) => ", on the corner, are"
    :house(3) => ", up the back lane, are"
    :house(4) => ", across from them, are"
    :house(5) => ", on the way to the orchard, are"
    :house(_) => " are"
    :street(0) => ", with its crooked chimneys, is home to"
    :street(1) => ", going soberly uphill, is home to"
    :street(2) => ", which smells of cold iron, is home to"
    :street(3) => ", down in the damp, is home to"
    :valley(0) => ", a crease with a thread of river in it, is home to"
    :valley(1) => ", where the railway stops, is home to"
    :valley(2) => ", up among the slates, is home to"
    else => " is home to"
  }
}

// The rest of the paragraph that begins with the group's name.
pub fn account_of(summary: Summary) -> Text {
  size = "{link(summary.group)} {number(summary.people)}"
  noun = if summary.group is :house(_) { "" } else { " people" }
  "{size}{noun}{what_they_do(summary)}{who_has_turned(summary)}"
}

fn what_they_do(summary: Summary) -> Text {
  if summary.counts is [only] {
    return ", and {if summary.people == 2 { "both" } else { "all" }} of them are {only.doing.words}."
  }

  largest_first = summary.counts.sorted_by(count => -count.people)
  parts = largest_first.map(count => "{counted(count.people, "is", "are")} {count.doing.words}")
  ". {capitalized(listed(parts))}."
}

fn who_has_turned(summary: Summary) -> Text {
  if summary.turned == 0 { return "" }
  " {capitalized(counted(summary.turned, "has", "have"))} had a change of plan tonight."
}

test "a summary reads as a few sentences" {
  asleep = Count { doing: :asleep, people: 2 }
  fishing = Count { doing: :fishing, people: 1 }
  expect account_of(Summary { group: :house(1), people: 2, counts: [asleep], turned: 0 })
    == ", nearest the pump, are two, and both of them are asleep."
  expect account_of(Summary { group: :everyone, people: 3, counts: [fishing, asleep], turned: 1 })
    == " is home to three people. Two are asleep and one is fishing. One has had a change of plan tonight."
}
