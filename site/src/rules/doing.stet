// What someone can be doing when an hour strikes, and what is left of it from higher up.
import ./hours { Height }

// Nobody's plan has the last three. They are what the others blur into.
pub table Doing | words: Str              | is_outdoors: Bool {
  asleep        | "asleep"                | false
  sitting_up    | "sitting up"            | false
  reading       | "reading"               | false
  mending       | "mending"               | false
  at_cards      | "playing patience"      | false
  nursing       | "nursing a cold"        | false
  baking        | "baking"                | false
  visiting      | "under another roof"    | false
  on_the_train  | "on the mail train"     | false
  walking       | "out walking"           | true
  searching     | "looking for something" | true
  waiting       | "waiting in the dark"   | true
  fishing       | "fishing"               | true
  mowing        | "mowing"                | true
  working       | "at work out of doors"  | true
  dancing       | "dancing"               | true
  resting       | "sitting under the sky" | true
  indoors       | "awake indoors"         | false
  outdoors      | "out in the night"      | true
  awake         | "awake"                 | false
}

// Over the streets the moon can't see into rooms, over the valleys she can only tell indoors from
// out, and over the whole country she can only tell sleeping from waking.
pub fn Doing.seen_from(self, height: Height) -> Doing {
  // A blurred word is still true.
  claim (result == :asleep) == (self == :asleep)
  claim result == self or result is :indoors | :outdoors | :awake
  claim result == :awake or result.is_outdoors == @is_outdoors

  // And just so much is lost at each height.
  claim if height is :people | :households { result == self }
  claim if height == :streets and @is_outdoors { result == self }
  claim if height == :streets and not @is_outdoors { result is :asleep | :indoors }
  claim if height == :valleys { result is :asleep | :indoors | :outdoors }
  claim if height == :country { result is :asleep | :awake }

  match height {
    _ if self == :asleep => :asleep
    :country => :awake
    :valleys => if @is_outdoors { :outdoors } else { :indoors }
    :streets if not @is_outdoors => :indoors
    else => self
  }
}
