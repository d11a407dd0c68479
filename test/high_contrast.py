#!/usr/bin/env -S python3 -B
"""With forced colours on, whatever the page says by a shape or a colour can still be seen."""
from chromium import open_tab

# These are the picture's colours and shapes.
MARKS = {
    "wishing for light": ((200, 255, 94), "star"),
    "wishing for the dark": ((183, 140, 255), "square"),
    "anyone else out": ((255, 217, 143), "dot"),
    "has changed plans": ((143, 227, 255), "dot"),
    "held": ((255, 169, 184), "ring"),
}


def room_for_mark(tab, words):
    """The box before an item's words. It's a little wider than the mark, since a star spreads."""
    return tab.call("""words => {
        const item = [...document.querySelectorAll('.key li')].find(it => it.innerText == words)
        const text = new Range()
        text.selectNodeContents(item)
        const { x, y, height } = item.getBoundingClientRect()
        return { x: x - 4, y, width: Math.round(text.getBoundingClientRect().x - x) + 2, height }
    }""", words)


def contrast(a, b):
    """This is WCAG's ratio, in which 3 is enough for a shape."""
    def brightness(colour):
        r, g, b = (c / 3294.6 if c <= 10 else ((c / 255 + 0.055) / 1.055) ** 2.4 for c in colour)
        return 0.2126 * r + 0.7152 * g + 0.0722 * b + 0.05
    return max(brightness(a), brightness(b)) / min(brightness(a), brightness(b))


def expect_mark(tab, words, colour, shape):
    box = room_for_mark(tab, words)
    pixels = tab.pixels(box)
    width = box["width"]
    spots = {(i % width, i // width) for i, it in enumerate(pixels) if it == colour}
    assert spots, f"there is no mark by {words!r}"

    xs, ys = [x for x, _ in spots], [y for _, y in spots]
    left, right, top, bottom = min(xs), max(xs), min(ys), max(ys)
    filled = len(spots) / ((right - left + 1) * (bottom - top + 1))
    is_hollow = ((left + right) // 2, (top + bottom) // 2) not in spots
    seen = "ring" if is_hollow else "square" if filled == 1 else "dot" if filled > 0.65 else "star"
    assert seen == shape and right - left >= 6, f"the mark by {words!r} is a {seen}, or too small"

    # It stands out from what is just beyond each of its corners.
    for x, y in [(left - 1, top - 1), (right + 1, top - 1), (left - 1, bottom + 1), (right + 1, bottom + 1)]:
        assert contrast(colour, pixels[y * width + x]) >= 3, f"the mark by {words!r} is faint"


def expect_plain_change(tab, selector, what, change):
    """Checks that enough of an element to go half way round it changes, and by enough to be seen."""
    tab.call("it => document.querySelector(it).scrollIntoView({ block: 'center' })", selector)
    box = tab.box(selector)
    around = {"x": box["x"] - 5, "y": box["y"] - 5, "width": box["width"] + 10, "height": box["height"] + 10}
    before = tab.pixels(around)
    tab.call(f"it => document.querySelector(it).{change}", selector)
    tab.wait_for_frames()
    changed = sum(a != b and contrast(a, b) >= 3 for a, b in zip(before, tab.pixels(around)))
    assert changed >= box["width"] + box["height"], f"{what} {selector} is hard to see"


def expect_all_seen(tab):
    tab.open_night(2)
    assert tab.call("() => [...document.querySelectorAll('.key li')].map(it => it.innerText)") == list(MARKS)
    for words, (colour, shape) in MARKS.items():
        expect_mark(tab, words, colour, shape)

    for selector in ["#sky", ".leaf", "#onward"]:
        tab.open_night(1)
        expect_plain_change(tab, selector, "the focus on", "focus({ focusVisible: true })")

    for selector in [".details button", ".chooser button"]:
        expect_plain_change(tab, selector, "pressing", "click()")
        expect_plain_change(tab, selector, "the focus on", "focus({ focusVisible: true })")

    tab.call("() => document.querySelector('.glimpse').scrollIntoView()")
    icon = tab.pixels(tab.box(".glimpse > svg"))
    assert any(contrast(it, icon[0]) >= 3 for it in icon), "a held detail's icon is faint"


with open_tab() as tab:
    for theme in ["light", "dark"]:
        print(f"In a {theme} theme", flush=True)
        tab.set_media({"forced-colors": "active", "prefers-color-scheme": theme})
        expect_all_seen(tab)
