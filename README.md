# The Moon Loses the Details

This is a bedtime story in which you are the moon. At nine o'clock you can see one kitchen and hear
every word. Each hour you climb, and the four Tolleys in it blur into a household, a street, a
valley and at last one figure for the whole country. You may hold on to three small details, and
once an hour you choose where to let your light through the clouds. At five you set, and find out
what you did to the people in the kitchen. A night takes about ten minutes, and the browser keeps
your place.

## Running it

The story is a web page, written in Stet, whose pages are experimental. It has only been tried in
Chromium.

    stet run --watch       # serves it at http://127.0.0.1:8080 (needs Node 22.15 or later)
    stet test              # the page's tests need Chromium
    stet test --scripts    # also runs the scripts in test/, which need Python 3.10 or later
    stet prove
    stet release           # writes the site to site/dist

In a new night, press "a sheep’s bell" to hold it, and then press "the gate". The forecast by the
picture says:

> My light will fall on the gate, and reach one person’s path: Joss’s.

Press "Rise to ten o’clock". When the hour has gone by, the moon says:

> I let my light fall on the gate. It reached one person’s path, and one changed their plans. Now
> one means to follow the hoofprints, as far as the chapel gate.

## What is proved, and what is only tested

What the page works out is proved for every night: who changes plans, what is counted and which
passages are picked. Each rule below says how it's checked, and three gaps apply to them all.

- What the page then writes, draws and saves is only tested. So is that it asks each rule about the
  right night and the right details.
- The proofs take the map and the tales as given. Who lives where, who carries each detail, who has
  which errand and which footsteps are under a roof are only tested.
- The proofs don't rule out a crash, as there would be if a plan named a place that isn't on the
  map.

Seven people have *tales*, and each carries one detail. Everyone else is a *stranger*. A *turn* is
a change of plan. A *path* is the footsteps that someone means to take this hour, or the one that
they stand on.

### Every summary is true of the lives beneath it

People are counted with their home, wherever they have got to, and the sentences say so. Nobody is
born or dies before moonset.

- Proved: every count in a summary is exact, including its total and how many have turned. Nobody in
  the group is left out or counted twice.
- Proved: as she climbs, the moon sums up each household in the kitchen's lane, then each street in
  its valley, then three valleys, and then the country. There is no other summary, and nobody is in
  two.
- Proved: a street's summary says of those indoors only whether they are asleep. A valley's says
  only asleep, indoors or out, and the country's only asleep or awake. These vaguer words never mix
  up asleep and awake, or indoors and out.
- Only tested: the sentences, which are read back into numbers and checked by a head count, on the
  page and in the register. So are the people, windows and footsteps that are drawn, and that every
  home that's told of is in the picture. At midnight and two, Far Ember is at the edge of her sight
  and can be lit, but has no name or summary.

### Only the details that you hold are reported closely from high up

- Proved: no more than three are held at a time. None is held before it has been seen, or after the
  moon has moved on without it, so what you leave in the kitchen at nine is lost. At ten you can
  swap what you have for the neighbours' things, and so can read that hour's passage for six. After
  ten, none can be taken or put down.
- Proved: until moonset, each hour has a close passage for each held detail, and for no other. It's
  that person's passage for that hour. If they turned in the last hour, and only then, it gives
  their reason.
- Proved: the forecast picks out just those held people whom the light would reach.
- Proved: from ten to four, each held detail has one ring or arrow, and nobody else has any. There
  are none at nine or at moonset.
- Only tested: that it's a ring within the square that the moon can see, and otherwise a named arrow
  at its edge. An arrow is no footstep, so lighting it doesn't reach them.
- Only tested: when each detail is first seen, and that the page offers none that can't be taken. So
  is that from high up it keeps the kitchen's roof on, doesn't offer the register, and names nobody
  who isn't held. A held person's own passage is the exception, as Kit's mentions Nan.

### People change their plans only when the light reaches their path

To aim the light, touch or drag on the picture, give it the focus and use the arrow keys, or choose
a place by name. The dotted lines are people's paths. Light doesn't get under a roof.

- Proved: if no footstep of their path is out of doors and in the light, a person keeps their plan,
  and ends the hour where it says.
- Proved: if one is, and their story has a turn for that hour, they turn once, at the first lit
  footstep. They take that turn's reason and its new plan. Someone whose mind is made up is reached
  and carries on, so the page gives both counts.
- Proved: the number of paths reached, which the forecast gives, is exact, and is never less than
  the number who turned. A path runs from where they are to where they mean to be, and skips and
  repeats no footstep.
- Proved: a night is its hours in order, each with the light that was chosen for it. A later light
  never changes whom an earlier one reached or turned. The light grows as the moon climbs.
- Only tested: the light's five sizes, that none can fall between two footsteps, that it's drawn
  where it falls, and that it can be put on any footstep that's drawn. So is that each of the eight
  choices gets a true sentence on the next page, and the last one at moonset.

### Every wish is settled just once, by whether the light reached that person while they wished

| Errand | Wishes for | What Withydale's luck leaves outside the kitchen |
|-|-|-|
| mowing | light | a haycock |
| looking for strays | light | a cheese from the shepherds |
| walking sleepless, and hoping to dance | light | a paper lantern |
| fishing for eels | the dark | a basket of eels |
| leading a cart | the dark | the carrier's parcel |

- Proved: just those with an errand have a wish, which is the one in the table.
- Proved: a light settles a wish if it reaches that person's path while they are wishing, and never
  otherwise. It grants a wish for light, and spoils a wish for the dark. A settled wish never
  changes, and none is left open at moonset.
- Only tested, against a plain model: that none of the seven has an errand, and that people wish
  from the hour in which they set out, which can be nine, until they turn or start for home. If no
  light has reached them by then, a wish for light has gone unanswered and a wish for the dark is
  granted. Light on the way home changes nothing.
- Proved: from ten to four, the moon counts exactly how many are wishing for light and how many for
  the dark, in the homes of that hour's summaries. She also counts them for each errand, except from
  midnight to two. The counts name nobody.
- Proved: the forecast counts exactly the wishes of each kind that the light would reach, wherever
  those people live. They are the same as those that it then grants and spoils.
- Proved: at moonset, and not before, each errand has exact counts of who got their wish, out of how
  many, for the country and for Withydale. Its thing is left outside the kitchen just when more than
  half of those who live in Withydale got their wish. Exactly half isn't enough.
- Only tested, against a plain model: the sentences that give those counts. A paragraph after the
  summaries has those who are wishing, or says that nobody is. Neither the forecast nor the next
  page speaks of wishes if the light reaches nobody who is wishing. After the endings each errand
  has a passage, with no score, in which the family finds its thing or misses it. Ida is in those
  lines only if she is at home.
- Only checked by reading: that those lines agree with the other endings, and that from midnight to
  two none of the moon's fixed words says what a wish is for.

### Every number in the sentence about new plans is exact

From ten to moonset, after what the last light did and the wishes that it settled, one more sentence
says what those whom it turned now mean to do, wherever they live: "Now one means to tell the bees,
and thirty-five have plans that I can’t make out from here."

- Proved: those with the same plan are counted together, once and exactly. The largest group is
  first, and ties are alphabetical. Those whose plans are kept back are counted exactly too, and all
  the numbers add up to those who turned in that hour.
- Proved: every plan is told at moonset, and a held person's always is. Otherwise, that of someone
  with an errand is kept back just from midnight to two, since "mow by moonlight" says what their
  wish was for. Anyone else's is kept back, since it's a close report of one person.
- Only tested, against a plain model: the sentence itself. It names nobody, gives each plan in the
  register's words, and puts those who are kept back last, however many they are. If a plan has a
  comma of its own, semicolons divide the list. If nobody turned, there is no such sentence.
- Only checked by reading: that no plan's words name a person. One names Duchess, the ewe.

### Each ending is traced to the choice that caused it

- Proved: there is no ending before moonset. Then there is one for each of the family and each held
  neighbour, and no other. It gives each of their turns in order, with its hour, its reason, the
  light that caused it and how many people that light turned.
- Only tested: that each of the seven tales' 23 endings can be reached.
- Only tested: the register, which "Look beneath the numbers" opens at moonset. It shows any hour,
  down to each person. It gives everyone's plan, held or not, and how any wish stood when that hour
  struck. It never gives a close passage.
- Only checked by reading: that the passages agree with each other. Ida's note and the hour of the
  baby's birth are tested.

### The browser keeps your place

- Proved: a choice is added to the saved night only if that night is still the one it was made in,
  and "Rise again" forgets only a night that is over.
- Checked as the page opens: a saved night that holds too much, or a detail that's unseen or left
  behind, is set aside, and the night begins again.
- Only tested: that a detail is saved when you take it, and your light when you move on to the next
  hour. So is that a tab that has fallen behind can't wind the night back, except by "Start over",
  which asks first.

### The picture can be read

All of this is only tested.

- A wish for light is a green star, and a wish for the dark is a violet square. It takes the place
  of that person's round dot, or is over their head, or waits at the door if they are about to set
  out.
- People are drawn over the names of places, and a held person over anyone else on their spot. Of
  two held people on one footstep only one dot shows, with both names.
- While the picture is still, no name touches another name, a ring, an arrow or the dial, or leaves
  the square that the moon can see. Each place keeps its name, which moves aside if it has to. That
  is tested for every three details and every place that their owners can be in, in five windows
  from 360 by 640 to 1920 by 1080, with an estimated width for the letters.
- The errands' five things keep to the garden, where nobody is at moonset, clear of the house and of
  Duchess.
- In each of the Tolleys' endings, whoever is said to be sitting is drawn sitting, and the bell,
  jar, bag, note and mushrooms are where the words put them. The note is drawn where it's found,
  under the teapot. The bell is on Duchess if Joss has put it back, and isn't drawn if he left it on
  the thorn tree or has it in his pocket.
- If the browser's graphics are reset, the whole picture comes back as soon as the browser can draw
  again, with the same hour, details and light. That is tested from each height, by restarting
  Chromium's GPU process.

### Readers who use aids can read the whole night and make every choice

They may zoom in, use high contrast, listen or have only a keyboard. All of this is only tested.

- In any window at least 320 pixels wide and 240 high, the picture is at least 160 pixels each way,
  choosing a light doesn't move or resize it, and nothing has to be scrolled sideways. The forecast
  and the key are under the picture or, where there's no room, beside it, and cover nothing. From
  320 high, they are in view at once with the picture and the words. In a lower window, or with the
  browser's letters enlarged, the whole page may scroll instead. It then goes back to the top as
  each hour starts and ends. This is tested in over 200 windows, with the clouds shut and under a
  very long forecast, but in just one font.
- Page Down, Page Up, Space, Home, End and the up and down arrows scroll the words as soon as the
  page opens, and wherever the focus is. On the picture the arrows move the light instead, until
  moonset. Space presses a button that has the focus, and the register and the "Start over" question
  keep their own keys. Tab stops at the picture, the words and each button. The scrolling is tested
  in three layouts, after nine steps that leave the focus in different places.
- In high contrast, the words and buttons take the reader's colours. Each mark in the key keeps the
  shape and colour that it has in the picture, on a dark patch of its own. This is tested on the
  screen's pixels, in Chromium's own light and dark themes.
- Copied or read out, every passage has the words and spaces that it has on the screen. That is
  tested on what a screen reader is given, but nobody has listened with one.

## Limits

- "Rise again" doesn't ask first, and the night that it forgets can't be brought back.
- A save that can't be read opens at nine o'clock, with no message.
- If two tabs save within a few milliseconds, one change may be lost.
- Printing gives only one sheet.
- A carter who means to pull up may drive on first. And at 39 houses outside Pump Lane, a garden
  path that counts as out of doors is drawn across the house. Mending either would change saved
  nights.
- At 360 by 640, a crowded name can end up nearer to another place than to its own. When the picture
  is under about 200 pixels, names overlap or run off its edge sooner than being left out.
- An arrow keeps to its line even under the dial's arc, and in a crowd one star, square or dot can
  lie over another.
- The last picture leaves out some things in the words, such as the bread, and the cat never leaves
  the room.

## The code

It's all in site/src, and a file's tests are beside it. The scripts in test/ drive Chromium, to do
what a page test can't.

| Folder | What's in it |
|-|-|
| rules | Light, paths, plans, summaries, wishes, held details, endings and the bookmark, with their claims |
| country | The map and its people, grown from fixed seeds when the page is built |
| tales | The seven nights that are written by hand |
| words | The moon's sentences |
| picture | The canvas |
| views | The page beside it. Its state is in reading.stet, and site/style.css lists its four layouts |
| testing | What the tests share: opening the page, aiming, reading pixels and sentences, a tale's branches and the model of the wishes |

The page uses Stet's look, icons, dialog and tree view. It leaves out extra/zoomable, since how far
you can see has to be the hour's choice and not the reader's. It leaves out extra/data_table, since
the register is a tree, and widgets/shortcuts, since every choice is an ordinary button, and the
only other keys are those that move the light or scroll.
