# The Moon Loses the Details

A bedtime story in which you are the moon. At nine o'clock you can see one kitchen and hear every
word. Each hour you climb, and the four people in it blur into a household, a street, a valley and
at last one figure for the whole country. At five you set, and find out what you did to them.

- **Hold up to three details,** such as a jam jar or a railway ticket. You can choose at nine and at
  ten. You'll be able to follow whoever carries them from any height.
- **Part the clouds** once an hour. Touch or drag on the picture, or choose a place by name. The
  dotted lines are where people mean to walk, and the higher you are, the wider your light falls.
- **At moonset,** each ending is traced to the choice that caused it. The seven tales have 23
  endings between them. "Look beneath the numbers" then opens any hour, down to each person.

A night takes about ten minutes, and the browser keeps your place.

It's written in Stet, whose pages are experimental. It has only been tried in Chromium.

    stet run --watch    # serves it at http://127.0.0.1:8080 (needs Node 22.15 or later)
    stet test           # the page's tests need Chromium
    stet prove
    stet release        # writes the site to site/dist

## The rules that it keeps

**Every summary is true of the lives beneath it.** People are counted with their home, wherever they
have got to.

- Proved: a summary's total, each of its counts, and its count of those who changed plans are exact.
  Nobody in the group is left out or counted twice, and everyone whose home is in sight is in a
  summary. Blurring never calls a sleeper awake or the reverse, or mistakes indoors for out.
- Only tested: the sentences that are made from summaries, which are read back into numbers and
  checked by a head count. So are which homes are in sight from each height, the register, and the
  people, windows and footsteps that are drawn.

**Only the details that you hold are reported closely from high up.**

- Proved: no more than three are held, and a change that's asked for after ten o'clock is refused.
  The close reports that are worked out for an hour are for just the held details, and each is its
  owner's passage for that hour. At moonset, an ending is given only for the family or for a held
  detail.
- Only tested: that the page offers no such change after ten, names nobody else from high up, and
  rings nobody else in the picture.

**People change their plans only when the light reaches their path.** A path is the footsteps that
someone means to take this hour, or the one that they stand on. Light doesn't get under a roof.

- Proved: unless one of those footsteps is out of doors and inside the light, a person keeps their
  plan, and ends the hour where it says. If one is, and their story has a turn for that hour, they
  turn. The number of paths reached is exact. A path begins where they are and ends where they mean
  to be.
- Only tested: that a path has no jumps, that no light is small enough to fall between two
  footsteps, that the light is drawn where it falls, and that every ending can be reached.

Someone whose mind is made up can be reached and carry on, so the page gives both counts. Whether
the passages of a tale agree with each other has only been checked by reading.

## The code

It's all in site/src.

| Folder | What's in it |
|-|-|
| rules | Light, paths, plans, summaries and held details, with their claims |
| country | The map and its people, grown from fixed seeds when the page is built |
| tales | The seven nights that are written by hand |
| words | The moon's sentences |
| picture | The canvas |
| views | The page beside it. Its state is in reading.stet |

The page uses Stet's look, icons, dialog and tree view. It leaves out extra/zoomable, since how far
you can see has to be the hour's choice and not the reader's. It leaves out extra/data_table, since
the register is a tree, and widgets/shortcuts, since every choice is an ordinary button.
