// What the moon says whatever has been chosen. Above the kitchen it's only about herself and the
// land, so that it can't be untrue of anybody.
import ../rules/hours { Height, Hour }

pub table clock(hour: Hour) -> Str {
  0    => "nine o’clock"
  1    => "ten o’clock"
  2    => "eleven o’clock"
  3    => "midnight"
  4    => "one o’clock"
  5    => "two o’clock"
  6    => "three o’clock"
  7    => "four o’clock"
  else => "five o’clock"
}

pub table in_sight(height: Height) -> Str {
  :people     => "One kitchen"
  :households => "One lane"
  :streets    => "One valley"
  :valleys    => "Three valleys"
  :country    => "The whole country"
}

pub fn opening(hour: Hour) -> Str {
  match hour {
    0 => """
      I come up no higher than a windowsill, and the first thing I see is a kitchen. It is the only
      thing I see. There are four people in it, and I can hear every word.
      """
    1 => """
      I am over the chimneys. The kitchen has put on a roof, and turns out to have neighbours. The
      words went first, and now the faces have gone too. I know people by the doors they belong to.
      """
    2 => """
      The doors have run together into streets. I can see a river that I hadn’t suspected, and a
      chapel the size of a tooth. One of those roofs mattered to me very much.
      """
    3 => """
      The streets have closed up like daisies. It is all hills now, and the places between hills. I
      can still tell indoors from out, but not what anybody went out for.
      """
    4 => """
      Here is the top of the night. I have seven valleys and the edge of the sea, and it is very
      beautiful, and nobody lives there in particular. There is sleeping, and there is waking. I am
      never so sure of my figures as when I’ve forgotten what they are figures of.
      """
    5 => """
      I tip, very slightly, and begin to fall. The sea goes first. I have the feeling of having left
      something on a table somewhere.
      """
    6 => """
      One valley opens, and there are streets in the bottom of it. I have been here before. The
      numbers are getting small enough to worry about.
      """
    7 => """
      Here is the lane, with the dew on it. Here is a pump, and a fence, and two rows of cabbages.
      I know those cabbages. Oh, what have I been doing up there?
      """
    else => """
      I come down behind the knoll, no higher than a windowsill, and there is the kitchen. They
      have their faces back. I can hear every word, and now I find out what I did.
      """
  }
}

pub const kitchen_talk = [
  """
    “She’s never stopped out a whole night,” says Joss, who has one boot on. “Eleven years, and Dad
    never lost that ewe once.”
    """,
  """
    “Duchess followed your father about like a debt,” says Nan. She is drying a cup that’s already
    dry. “The man’s coming for Abel’s hives at six. I’ll stop them up tonight.”
    """,
  """
    “Have you told them Grandad’s dead?” says Kit. “You have to tell bees. Nan, if you had the moon
    in your room, would you be able to sleep then?”
    """,
  "“I expect so. What do you want with that jar?”",
  "“Nothing.”",
  """
    “Dad,” says Ida, “there’s something I’ve been meaning—” and he looks up, with his tired face.
    “The hens need grit,” she says.
    """,
  "“I’ll see to it,” says Joss, and looks at her a little longer than hens call for.",
  """
    I love them at once. I always do. But I am already rising, and in an hour I won’t be able to
    tell one from another.
    """,
]
