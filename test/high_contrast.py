#!/usr/bin/env -S python3 -B
"""With forced colours on, the key still shows what the picture draws."""
from chromium import open_tab

# These are the picture's colours.
MARKS = {
    "wishing for light": (200, 255, 94),
    "wishing for the dark": (183, 140, 255),
    "anyone else out": (255, 217, 143),
    "has changed plans": (143, 227, 255),
    "held": (255, 169, 184),
}


def room_for_mark(tab, words):
    """The box before an item's words. It's a little wider than the mark, since a star spreads."""
    return tab.call("""words => {
        const item = [...document.querySelectorAll('.key li')].find(it => it.innerText == words)
        const text = new Range()
        text.selectNodeContents(item)
        const { x, y, height } = item.getBoundingClientRect()
        return { x: x - 4, y, width: text.getBoundingClientRect().x - x + 2, height }
    }""", words)


with open_tab() as tab:
    for theme in ["light", "dark"]:
        tab.set_media({"forced-colors": "active", "prefers-color-scheme": theme})
        tab.open_night(2)
        for words, colour in MARKS.items():
            assert colour in tab.pixels(room_for_mark(tab, words)), f"{theme}: no mark by {words!r}"
