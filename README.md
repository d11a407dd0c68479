# The Moon Loses the Details

A bedtime story in which you are the moon. At nine o'clock you can see one kitchen and hear every
word. Each hour you climb, and the four people in it blur into a household, a street, a valley and
at last one figure for the whole country. At five you set, and find out what you did to them.

- **Hold up to three details,** such as a jam jar or a railway ticket. What you leave in the kitchen
  at nine is lost. At ten you can swap what you have for the neighbours' things. You'll be able to
  follow whoever carries them from any height. From ten to four they have a ring, or, if they are
  beyond the square that the moon can see, a named arrow at its edge. An arrow is no footstep, so
  lighting it doesn't reach them.
- **Part the clouds** once an hour. Touch or drag on the picture, give it the focus and use the
  arrow keys, or choose a place by name. The dotted lines are where people mean to walk, and the
  higher you are, the wider your light falls. Some wish for your light, and some for the dark. A
  forecast by the picture says how many paths your light would reach.
- **At moonset,** the moon says what her last light did, as she has for every other. Each ending is
  traced to the choice that caused it, and the seven tales have 23 endings between them. "Look
  beneath the numbers" then opens the register, which shows any hour, down to each person.

A night takes about ten minutes, and the browser keeps your place. A detail is saved when you take
it, and your light when you move on to the next hour.

It's written in Stet, whose pages are experimental. It has only been tried in Chromium.

    stet run --watch       # serves it at http://127.0.0.1:8080 (needs Node 22.15 or later)
    stet test              # the page's tests need Chromium
    stet test --scripts    # also runs the scripts in test/, which need Python 3.10 or later
    stet prove
    stet release           # writes the site to site/dist

## Reading it

- **In any window at least 320 pixels wide and 240 high,** the picture is at least 160 pixels each
  way, choosing a light doesn't move or resize it, and nothing has to be scrolled sideways. From 320
  high, the picture, the forecast, the key and the words are all in view at once. In a lower window,
  or with the browser's letters enlarged, the whole page may scroll instead. It then goes back to
  the top as each hour starts and ends. Where there's no room for the forecast and the key under the
  picture, they are beside it.
- **The usual keys scroll the words** as soon as the page opens, and wherever the focus is: Page
  Down, Page Up, Space, Home, End and the up and down arrows. On the picture the arrows move the
  light instead, until moonset. Space presses a button that has the focus, and the register and the
  "Start over" question keep their own keys. Tab stops at the picture, the words and each button.
- **In high contrast,** the words and buttons take the reader's colours. Each mark in the key keeps
  the shape and colour that it has in the picture, on a dark patch of its own.
- **Copied or read out,** every passage has the words and spaces that it has on the screen.
- **If the browser's graphics are reset,** the whole picture comes back by itself, as soon as the
  browser can draw again. The hour, the held details and the chosen light stay as they were.

## Wishes

Every stranger with an errand has one wish. Nobody else has one, including the seven with tales.

| Errand | Wishes for | What Withydale's luck leaves outside the kitchen |
|-|-|-|
| mowing | light | a haycock |
| looking for strays | light | a cheese from the shepherds |
| walking sleepless, and hoping to dance | light | a paper lantern |
| fishing for eels | the dark | a basket of eels |
| leading a cart | the dark | the carrier's parcel |

- They are wishing in each hour in which light on their path could turn them: from the hour in which
  they set out, until they turn or start for home. Light that reaches them then grants a wish for
  light, and spoils a wish for the dark. If none does, then as they start for home the wish for
  light has gone unanswered and the wish for the dark is granted. Light on the way home changes
  nothing.
- From ten to four, a paragraph after the summaries says how many are wishing for light and how many
  for the dark, or that nobody is. It counts the people in those summaries, by their homes. At ten,
  eleven, three and four it also says how many wish for each thing. From midnight to two, nothing
  says what a wish is for, and before moonset no wish names anyone.
- The forecast says how many of those it would reach are wishing for each, wherever they live. The
  next page says how many wishes that light granted and spoiled. Neither speaks of wishes if it
  reaches nobody who is wishing. Some set out at nine, so the first light can settle a wish too.
- In the picture, a wish for light is a green star and a wish for the dark is a violet square. It
  takes the place of their dot, or is over their head, or waits at the door if they are about to set
  out. The key is under the picture or beside it. From 320 pixels high, it's always in view.
- At moonset, after the endings, each errand has a passage. It says how many in the country got
  their wish, out of how many, and then the same for Withydale. There is no score. If more than half
  of those who live in Withydale got their wish, the errand's thing is outside the kitchen in the
  last picture. Exactly half isn't enough. The family finds it or misses it, in words that agree
  with their endings.
- The register gives each stranger's wish, if any, and how it stood when the chosen hour struck.

## What they changed their plans to

From ten to moonset, after what the last light did and the wishes that it settled, one more sentence
says what those whom it turned now mean to do: "Now two mean to dance on the green, and one to pull
up and look at the moon." If the clouds stayed shut, or nobody turned, there is no such sentence.

- It counts just those whom that light turned, wherever they live, and names nobody. Its numbers add
  up to the number who changed their plans in that hour.
- Those with the same plan are counted together, in the register's words for it. The largest group
  comes first, and groups of one size go in the alphabetical order of their plans. If a plan has a
  comma of its own, semicolons divide the list.
- Two older rules keep some plans back. From midnight to two, no stranger's plan is given, since
  "mow by moonlight" says what their wish was for. From ten to four, the plan of one of the seven
  with tales is given only while their detail is held, since it's a close report of one person. At
  moonset every plan is given.
- Those whose plans are kept back are still counted, together and last, however many they are: "Now
  one means to tell the bees, and thirty-five have plans that I can’t make out from here."

## Rules and limits that the owner has settled

- It's three details at a time, and not three in all. At ten a reader can swap, and so can read that
  hour's passage for six.
- At midnight and two the moon tells of three valleys. Far Ember is at the edge of her sight, and
  can be lit, but has no name or summary then.
- Neither older rule gives way to the sentence about new plans. It keeps back a stranger's plan from
  midnight to two, and until moonset the plan of one of the seven whose detail isn't held.
- After moonset the register gives everyone's plan, held or not. It never gives a close passage.
- At 39 houses outside Pump Lane, a garden path that counts as out of doors is drawn across the
  house. The paths stay where they are, since moving them would change saved nights.

## The rules that it keeps

The proofs are about what the page works out: who turns, what is counted and which passages are
picked. A *turn* is a change of plan. Three gaps apply to every rule below.

- What the page then writes, draws and saves is only tested. So is that it asks each rule about the
  right night and the right details.
- The proofs take the map and the tales as given. Who lives where, who carries each detail, who has
  which errand and which footsteps are under a roof are only tested.
- The proofs don't rule out a crash, as there would be if a plan named a place that isn't on the
  map.

**Every summary is true of the lives beneath it.** People are counted with their home, wherever they
have got to, and the sentences say so. Nobody is born or dies before moonset.

- Proved: every count in a summary is exact, including its total and how many have changed plans.
  Nobody in the group is left out or counted twice.
- Proved: as she climbs, the moon sums up each household in the kitchen's lane, then each street in
  its valley, then three valleys, and then the country. There is no other summary, and nobody is in
  two.
- Proved: the vaguer words from higher up never mix up asleep and awake, or indoors and out.
- Only tested: the sentences, which are read back into numbers and checked by a head count, on the
  page and in the register. So are the people, windows and footsteps that are drawn, and that every
  home that's told of is in the picture.

**Only the details that you hold are reported closely from high up.**

- Proved: no more than three are held at a time. None is held before it has been seen, or after the
  moon has moved on without it. After ten o'clock, none can be taken or put down.
- Proved: until moonset, each hour has a close passage for each held detail, and for no other. It's
  that person's passage for that hour. If they turned in the last hour, and only then, it gives
  their reason.
- Proved: a street's summary says of those indoors only whether they are asleep. A valley's says
  only asleep, indoors or out, and the country's only asleep or awake.
- Proved: the forecast picks out just those held people whom the light would reach.
- Proved: there is no ending before moonset. Then there is one for each of the family and each held
  neighbour, and no other. It gives each of their turns in order, with its hour, its reason, the
  light that caused it and how many people that light turned.
- Proved: from ten to four, each held detail has one ring or arrow, and nobody else has any. There
  are none at nine or at moonset. Which of the two it is, and where it goes, are only tested.
- Checked as the page opens: a saved night that holds too much, or a detail that's unseen or left
  behind, is set aside, and the night begins again.
- Only tested: when each detail is first seen, and that the page offers nothing that was left behind
  and no change after ten. So is that from high up it keeps the kitchen's roof on, doesn't offer the
  register, and names nobody who isn't held. A held person's own passage is the exception, and can
  mention someone else, as Kit's mentions Nan.

**People change their plans only when the light reaches their path.** A path is the footsteps that
someone means to take this hour, or the one that they stand on. Light doesn't get under a roof.

- Proved: if none of those footsteps is out of doors and in the light, a person keeps their plan,
  and ends the hour where it says.
- Proved: if one is, and their story has a turn for that hour, they turn once, at the first lit
  footstep. They take that turn's reason and its new plan.
- Proved: the number of paths reached is exact, and is never less than the number who turned. A path
  runs from where they are to where they mean to be, and skips and repeats no footstep.
- Proved: a night is its hours in order, each with the light that was chosen for it. A later light
  never changes whom an earlier one reached or turned. The light grows as the moon climbs.
- Proved: a choice is added to the saved night only if that night is still the one it was made in,
  and "Rise again" forgets only a night that is over.
- Only tested: that a choice is saved at once, and that a tab that has fallen behind can't wind the
  night back, except by "Start over", which asks first. If two tabs save within a few milliseconds,
  one change may be lost.
- Only tested: the light's five sizes, that none can fall between two footsteps, that it's drawn
  where it falls, and that it can be put on any footstep that's drawn. So is that each of the eight
  choices gets a true sentence, and that every ending can be reached.

**Every wish is settled just once, by whether the light reached that person while they wished.**

- Proved: just those with an errand have a wish, for light or for the dark as the table above says.
- Proved: a light settles a wish if it reaches that person's path while they are wishing, and never
  otherwise. A settled wish never changes, and none is left open at moonset.
- Proved: the counts of those wishing are exact, in all and for each errand, for the homes in that
  hour's summaries. They name nobody, and from midnight to two they give no errand.
- Proved: the forecast's counts of wishes are exact, and are the same as those that the light then
  grants and spoils.
- Proved: at moonset, and not before, each errand has exact counts for the country and Withydale.
  Its thing is left outside the kitchen just when more than half of Withydale's got their wish.
- Only tested, against a plain model: that people wish from setting out until they start for home,
  and that a wish which no light reached is settled then. So are the numbers in the sentences, the
  register's entries, who is drawn as a star or a square, and that Ida is in the family's lines only
  if she is at home.
- Only checked by reading: that those lines agree with the other endings, and that the moon's fixed
  words name no errand from midnight to two.

**Every number in the sentence about new plans is exact, and they add up to those who turned.**

- Proved: each plan that's told is told once, with an exact count. The count of those whose plans
  are kept back is exact too, and together they are the number who turned in that hour.
- Proved: among the plans that are told, the largest group is first, and ties are alphabetical.
- Proved: a held person's new plan is always told. Someone with an errand has theirs told except
  from midnight to two. Anyone else's is told only at moonset.
- Only tested, against a plain model: the sentence itself, which puts those who are kept back last,
  and that none of the seven with tales has an errand.
- Only checked by reading: that no plan's words name a person. One names Duchess, the ewe.

**The picture can be read.** All of this is only tested.

- People are drawn over the names of places, and a held person over anyone else on their spot. Of
  two held people on one footstep only one dot shows, with both names.
- While the picture is still, no name touches another name, a ring, an arrow or the dial, or leaves
  the square that the moon can see. Each place keeps its name, which moves aside if it has to. That
  is tested for every three details and every place that their owners can be in, in five windows
  from 360 by 640 to 1920 by 1080, with an estimated width for the letters. In the smallest, a
  crowded name can end up nearer to another place than to its own. In a window with no room at all,
  as when the picture is under about 200 pixels, names overlap or run off its edge sooner than being
  left out. An arrow keeps to its line even under the dial's arc.
- Stars, squares and dots differ in shape as well as colour, though in a crowd one can lie over
  another. The five things keep to the garden, where nobody is at moonset, clear of the house and of
  Duchess.
- In each of the Tolleys' endings, whoever is said to be sitting is drawn sitting, and the bell,
  jar, bag, note and mushrooms are where the words put them. The note is drawn where it's found,
  under the teapot. The bell is on Duchess if Joss has put it back, and isn't drawn if he left it on
  the thorn tree or has it in his pocket. Other things in the words, such as the bread, aren't
  drawn, and the cat never leaves the room.

**A reader who zooms in, uses high contrast, listens or has only a keyboard can read the whole night
and make every choice.** All of this is only tested.

- The limits on windows are tested in over 200 of them, from 320 by 240 up, with the clouds shut and
  under a very long forecast. In each, the key covers nothing. The tests have just one font.
- The keys are tested in three layouts, after nine steps that leave the focus in different places.
- High contrast is tested on the screen's pixels, in Chromium's own light and dark themes. So is
  that the picture comes back, from each height, when Chromium's GPU process is restarted.
- Each hour's passages are compared with what selecting them gives, and with what a screen reader
  is given. Nobody has listened with one.

Someone whose mind is made up can be reached and carry on, so the page gives both counts. Apart
from Ida's note and the hour of the baby's birth, whether the passages agree with each other has
only been checked by reading.

## The code

It's all in site/src. The scripts in test/ drive Chromium, to do what a page test can't.

| Folder | What's in it |
|-|-|
| rules | Light, paths, plans old and new, summaries, wishes, held details and the bookmark, with their claims |
| country | The map and its people, grown from fixed seeds when the page is built |
| tales | The seven nights that are written by hand |
| words | The moon's sentences. The claims about the endings are in morning.stet |
| picture | The canvas |
| views | The page beside it. Its state is in reading.stet |

The page uses Stet's look, icons, dialog and tree view. It leaves out extra/zoomable, since how far
you can see has to be the hour's choice and not the reader's. It leaves out extra/data_table, since
the register is a tree, and widgets/shortcuts, since every choice is an ordinary button, and the
only other keys are those that move the light or scroll.
