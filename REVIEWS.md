# Reviews

## 2027-01-09, of b80ed1e

There are two small bugs, both in the picture. I found no wrong count, no wrong turn and no lost
night.

### What I tried

All of it was on the built site, in Chromium.

- Nine random nights, played with the mouse. For each I read all 368 people out of the register in
  all nine hours. From them I recounted every summary, the wishes for light and for the dark, what
  each light granted and spoiled, and the sentence about new plans. Everything matched.
- Double clicks, a drag that ends off the picture, a reload in mid-hour, "Start over" left open as
  the last hour ends, and two tabs that pass the same hour with different lights.
- Storage that is full or refused, which the page owns up to, and saves that are cut short, repeat a
  detail or hold huge numbers.
- Some twenty windows, from 320 by 256 to 2560 by 1080, about half of them by touch.
- Reading the seven tales against each other, for each hour in which they can turn.

### Bugs

1. **In a small window that's wider than it is tall, there is no picture.**
   - Input: open the page at 455 by 256, which is a 1366 by 768 screen zoomed to 300%. I set the
     window's size, and didn't use the zoom itself.
   - Right answer: a picture that can be seen and touched, as there is at 320 by 568. SPEC.md asks
     for a canvas, and README.md promises a ring or an arrow for each held person. Someone with poor
     sight reads at this size.
   - What it did: the canvas was 0 pixels high, and the forecast and the key were squeezed into a
     strip about 60 pixels wide. It's the same at 426 by 240 and 320 by 256. At 480 by 270 the
     canvas was 96 by 49, and at eleven a touch on it made it vanish. The words and buttons still
     work.

2. **The land disappears if the browser's graphics are reset.**
   - Input: open any hour, and restart Chromium's GPU process, as a driver reset would. I did it
     with the DevTools command `Browser.crashGpuProcess`.
   - Right answer: the whole picture comes back, as the people, names and clouds do.
   - What it did: at one o'clock the hills, rivers, houses and sea were gone, and people and names
     floated on bare cloud. At moonset the garden, fence and outside of the house were gone, and
     were still gone 30 seconds later. Resizing the window brought them back.

### For the owner to decide

- **From midnight to two, "to what?" mostly goes unanswered.** Light Withydale at one, and two
  o'clock says "Now thirty-six have plans that I can’t make out from here." The ticket asked for
  every plan. This is the open question in README.md, and these are the lights that turn the most
  people.
- **A carter who "pulls up" first drives on, sometimes across the valley.** Light the Garlands’ at
  ten. Eleven o'clock says that one means to pull up and look at the moon, but she has gone off the
  far edge of the picture, further than she would have got in the dark. Moving her would change
  whom later lights reach in saved nights.
- **Wilf dances "by himself" among other dancers.** Take the matchbox, and light Smithy Bank at
  eleven and Withydale at midnight. At three the same page counts three dancing, and draws them
  together on the green. It may only mean that he has no partner.
- **"Now two mean to sit a while, now it’s found" doesn't say what was found.** Light the Dunnocks’
  at ten. The ticket allows the register's words, but nothing on that page says that "it" is a
  stray.
- **A held passage can name someone who isn't held.** Take only the jar, and light the water butt at
  nine. At midnight "Kit is explaining to it about Nan". It says nothing of what she is doing.
- **A night can go without a word.** "Rise again" forgets a finished night at one click, with no way
  back, and is next to "Look beneath the numbers". A save that can't be read opens at nine o'clock,
  with no message.
- **On a small phone held sideways, the picture moves.** At 568 by 320 and 640 by 360, a long
  forecast shrinks it under the finger. At 568 by 320 and eleven o'clock, "the hay meadow" is cut
  off. README.md promises neither for these windows.

## 2027-01-09, a second look, of 0137c13

The code is the same as in the review above, and I looked where that one didn't. There are two more
small bugs, both for readers who use an aid to see or hear the page. I found no wrong count, no
wrong turn and no lost night.

### What I tried

All of it was on the built site, in Chromium.

- The ticket's seven cases, each before and after a reload. All were right. Saves in the older form,
  which doesn't list what was left behind, still open.
- The keyboard alone, on the page and in the register, the text that a screen reader is given, high
  contrast, a 24-pixel default font, printing, and the register on four small phone screens.
- Back to a page that the browser had kept while the night moved on. Leaving the page, freezing its
  tab and turning the phone, each in mid-hour.
- The names on the picture, measured as they're really drawn, where the tests estimate their width.
  In 130 random pictures in each of nine windows, none touched another name, a ring, an arrow or the
  dial. The font was Liberation Serif, the only one of the page's fonts that I had.
- Five last pictures against their endings, and each tale's passages for each hour in which it can
  turn.
- Frame rates at three heights, which stayed above 50 a second while people walked, and four idle
  minutes at one o'clock, in which memory levelled off under 5 MB.

### Bugs

1. **In high contrast, the key loses four of its five marks.**
   - Input: open any hour with forced colours on, as a Windows contrast theme has them. I turned
     them on through DevTools, in both a dark and a light theme, and looked at eleven o'clock.
   - Right answer: the key shows the star, the square and the two dots beside their words. README.md
     says that the key is always in view with the picture, and nothing else on the page says what
     those marks mean.
   - What it did: "wishing for light", "wishing for the dark", "anyone else out" and "has changed
     plans" each had a blank beside them. Only the ring for "held" was left. The picture still drew
     its green stars, violet squares and dots.

2. **Four of the nine hours begin with two words run together, when read out or copied.**
   - Input: open nine o'clock, ten, two or moonset. Select the opening paragraph, or look at it in
     Chromium's accessibility tree, which is what a screen reader is given. I had no screen reader
     to listen with.
   - Right answer: "I come up no higher than a windowsill", "I am over the chimneys", "I tip, very
     slightly" and "I come down behind the knoll", as they look on the screen. The first of these
     opens the story.
   - What it did: both gave "Icome up", "Iam over", "Itip, very slightly" and "Icome down". The
     other five hours were right.

### For the owner to decide

- **The keys don't scroll the story when the page opens.** At 1366 by 768, half of nine o'clock and
  all of its buttons are out of view. Page Down, Space, End and the down arrow do nothing until the
  reader clicks on the words or tabs to a button. Tabbing jumps past the words, and at moonset it
  jumps past every ending to "Rise again". Page Down works once an hour has passed, but not after a
  reload or a click on the picture.
- **A night can't be printed.** Printing moonset gives one sheet with a scroll bar on it. Mine
  stopped in the middle of Joss's ending, the first of five, and its key had lost the same four
  marks. Nothing promises printing, but it's the obvious way to keep a night before "Rise again".
- **Someone can be lit while "fishing", and still get their wish for the dark.** Keep the clouds
  shut until three, and light the mere. The page has said that three are fishing, and only two of
  them lose their wish. Moonset then says that wherever a line wasn't left in the dark, "somebody
  went home early". The third was about to start for home, so this follows README.md's rule, but the
  page never gives that rule.
