# Reviews

## 2027-01-09, of b80ed1e

There are two small bugs, both in the picture. I found no wrong count, no wrong turn and no lost
night.

### What I tried

All of it was on the built site, in Chromium.

- Nine random nights, played with the mouse. For each I read all 368 people out of the register in
  all nine hours. From them I recounted every summary, the wishes for light and for the dark, what
  each light granted and spoiled, and the sentence about new plans. Everything matched.
- Double clicks, a drag that ends off the picture, a reload in mid-hour, "Start over" left open as
  the last hour ends, and two tabs that pass the same hour with different lights.
- Storage that is full or refused, which the page owns up to, and saves that are cut short, repeat a
  detail or hold huge numbers.
- Some twenty windows, from 320 by 256 to 2560 by 1080, about half of them by touch.
- Reading the seven tales against each other, for each hour in which they can turn.

### Bugs

1. **In a small window that's wider than it is tall, there is no picture.**
   - Input: open the page at 455 by 256, which is a 1366 by 768 screen zoomed to 300%. I set the
     window's size, and didn't use the zoom itself.
   - Right answer: a picture that can be seen and touched, as there is at 320 by 568. SPEC.md asks
     for a canvas, and README.md promises a ring or an arrow for each held person. Someone with poor
     sight reads at this size.
   - What it did: the canvas was 0 pixels high, and the forecast and the key were squeezed into a
     strip about 60 pixels wide. It's the same at 426 by 240 and 320 by 256. At 480 by 270 the
     canvas was 96 by 49, and at eleven a touch on it made it vanish. The words and buttons still
     work.

2. **The land disappears if the browser's graphics are reset.**
   - Input: open any hour, and restart Chromium's GPU process, as a driver reset would. I did it
     with the DevTools command `Browser.crashGpuProcess`.
   - Right answer: the whole picture comes back, as the people, names and clouds do.
   - What it did: at one o'clock the hills, rivers, houses and sea were gone, and people and names
     floated on bare cloud. At moonset the garden, fence and outside of the house were gone, and
     were still gone 30 seconds later. Resizing the window brought them back.

### For the owner to decide

- **From midnight to two, "to what?" mostly goes unanswered.** Light Withydale at one, and two
  o'clock says "Now thirty-six have plans that I can’t make out from here." The ticket asked for
  every plan. This is the open question in README.md, and these are the lights that turn the most
  people.
- **A carter who "pulls up" first drives on, sometimes across the valley.** Light the Garlands’ at
  ten. Eleven o'clock says that one means to pull up and look at the moon, but she has gone off the
  far edge of the picture, further than she would have got in the dark. Moving her would change
  whom later lights reach in saved nights.
- **Wilf dances "by himself" among other dancers.** Take the matchbox, and light Smithy Bank at
  eleven and Withydale at midnight. At three the same page counts three dancing, and draws them
  together on the green. It may only mean that he has no partner.
- **"Now two mean to sit a while, now it’s found" doesn't say what was found.** Light the Dunnocks’
  at ten. The ticket allows the register's words, but nothing on that page says that "it" is a
  stray.
- **A held passage can name someone who isn't held.** Take only the jar, and light the water butt at
  nine. At midnight "Kit is explaining to it about Nan". It says nothing of what she is doing.
- **A night can go without a word.** "Rise again" forgets a finished night at one click, with no way
  back, and is next to "Look beneath the numbers". A save that can't be read opens at nine o'clock,
  with no message.
- **On a small phone held sideways, the picture moves.** At 568 by 320 and 640 by 360, a long
  forecast shrinks it under the finger. At 568 by 320 and eleven o'clock, "the hay meadow" is cut
  off. README.md promises neither for these windows.
