// What the moon hears of the wishes from ten to four. She is given only counts, so she names
// nobody.
import ../rules/errand { Errand, Wish }
import ../rules/hours { Hour }
import ../rules/telling { Asking, Heard }
import ./english { capitalized, counted, listed, number }

pub fn paragraph(heard: Heard, hour: Hour) -> Text {
  if heard.wishes.is_empty() { return silence(hour) }
  light = "{how_many(heard.wishes.light)} wishing for my light{what_for(heard, :light)}"
  dark = "{how_many(heard.wishes.dark)} wishing for the dark{what_for(heard, :dark)}"
  "{listening(hour)} {whose(hour)}, {light}. {capitalized(dark)}."
}

fn how_many(people: Int) -> Text {
  if people == 0 { "none is" } else { counted(people, "is", "are") }
}

fn what_for(heard: Heard, wish: Wish) -> Text {
  match heard.errands.filter(it => it.errand.wish() == wish).sorted_by(it => -it.people) {
    [] => ""
    [Asking { errand, people: 1 }] => ", {hope(errand)}"
    [Asking { errand, people }] => ", {if people == 2 { "both" } else { "all" }} {hope(errand)}"
    several => ": {listed(several.map(it => "{number(it.people)} {hope(it.errand)}"))}"
  }
}

table hope(errand: Errand) -> Str {
  :hay    => "to mow"
  :stray  => "to find a stray"
  :stroll => "to dance"
  :eels   => "to catch eels"
  :cart   => "to keep a cart horse from staring at me"
}

table listening(hour: Hour) -> Str {
  1    => "Now that the talk has gone, I find that I can hear wishing."
  2    => "A wish carries a long way on a still night."
  3    => "The wishing has worn smooth on its way up, and I can’t hear what it’s for."
  4    => "Up here a wish is only a leaning, toward me or away. I couldn’t tell you why."
  5    => "The wishing is like a voice through a bedroom wall. I get the tune, but not the words."
  6    => "The words are coming back into the wishes, and it’s getting late for them."
  else => "I am low enough now to hear a whisper."
}

// As in the summaries, people are counted with their homes, so the words have to say so.
table whose(hour: Hour) -> Str {
  1    => "Of those who live in the lane"
  2    => "Of those who call this valley home"
  3    => "Of all who live in these valleys"
  4    => "In the whole country"
  5    => "Of those whose beds are in these valleys"
  6    => "Of the valley’s own people"
  else => "Of the lane’s own people"
}

table silence(hour: Hour) -> Str {
  1    => "I listen at every chimney, but nobody who lives in the lane is wishing."
  2    => "I can hear the river. Nobody who calls this valley home is wishing."
  3    => "There is only the wind in the hills. Nobody who lives in these valleys is wishing."
  4    => "How quiet it is at the top. Nobody in the whole country is wishing."
  5    => "I listen as I fall, but nobody whose bed is in these valleys is wishing."
  6    => "The valley has said all that it had to say. Nobody who lives here is wishing now."
  else => "I bend close, and hear the dew settle. Nobody who lives in the lane is wishing any more."
}
