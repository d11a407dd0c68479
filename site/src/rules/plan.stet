// What someone means to do with the night, and what they would do if the light found them.
import ./doing { Doing }
import ./hours { Hour, moonset }
import ./roads { StepId }

// Where someone is when an hour strikes. `closely` is what the moon would see from near by, and is
// empty for a stranger.
pub data Stop { place: StepId, doing: Doing, closely: Text = "" }

// What a plan leaves to be seen in the kitchen by morning, where and as its ending puts it.
pub type Token =
  | ewe_indoors
  | ewe_outside
  | bell_on_dresser
  | bell_on_ewe
  | jar_held_up
  | jar_in_sock
  | jar_on_table
  | jar_over_egg_cups
  | mushrooms_in_pan
  | kit_at_table
  | note_under_teapot
  | bag_on_knees
  | bag_behind_door
  | ida_in_chair

// A plan has a stop for each hour, and stays at the last of them until morning. `purpose` finishes
// the sentence "They mean to …".
pub data Plan {
  purpose: Text,
  stops: List<Stop>,
  morning: Stop,
  tokens: List<Token> = [],
  forks: List<Fork> = [],
} where stops.size > 0

// The plan that takes over if the light comes in one of these hours. `why` is what it showed.
pub data Fork { first: Hour, last: Hour, why: Text = "", plan: Plan }

// The stop for an hour, if the plan's first stop was for the hour `since`.
pub fn Plan.stop_at(self, hour: Int, since: Int) -> Stop {
  spec elapsed = hour - since
  claim if hour >= 8 { result == @morning }
  claim if hour < 8 and 0 <= elapsed < @stops.size { result == @stops[elapsed] }
  claim if hour < 8 and elapsed >= @stops.size { result == @stops.last() }

  if hour >= moonset { @morning } else { @stops[min(hour - since, @stops.size - 1)] }
}

pub fn Fork.is_open(self, hour: Int) -> Bool {
  claim result == not (hour < @first or hour > @last)

  @first <= hour <= @last
}
