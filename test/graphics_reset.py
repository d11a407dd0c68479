#!/usr/bin/env -S python3 -B
"""The picture comes back by itself after Chromium's GPU process is restarted."""
from chromium import becomes_true, open_tab

# Without this, Chromium gives up on the GPU after a few resets.
PLAIN = ["--disable-gpu-process-crash-limit"]

# The canvases are drawn by the GPU process, which needs no real GPU for it.
ACCELERATED = PLAIN + [
    "--enable-gpu", "--use-angle=swiftshader", "--enable-unsafe-swiftshader", "--ignore-gpu-blocklist",
]


def reset_graphics(tab):
    """Returns once the browser has taken the picture away, and is able to draw again."""
    tab.call("""() => {
        window.wasLost = false
        addEventListener('contextlost', () => wasLost = true, true)
    }""")
    tab.send("Browser.crashGpuProcess")
    assert becomes_true(lambda: tab.call("""() => wasLost &&
        [...document.querySelectorAll('canvas')].every(it => !it.getContext('2d').isContextLost())
    """)), "the canvases weren't lost and restored"


def look(tab):
    story = tab.call("() => [document.body.innerText, localStorage.bookmark]")
    return story, tab.pixels(tab.box("#sky"))


def is_same(before, after):
    return before == after


def is_alike(before, after):
    """The GPU never smooths edges quite the same way twice, even with no reset in between."""
    changed = [(p, q) for p, q in zip(before[1], after[1], strict=True) if p != q]
    visibly = sum(any(abs(a - b) > 8 for a, b in zip(p, q)) for p, q in changed)
    return before[0] == after[0] and visibly < len(before[1]) / 1000


def expect_unchanged_by_reset(tab, what, matches):
    before = look(tab)
    reset_graphics(tab)
    assert becomes_true(lambda: matches(before, look(tab)), seconds=3), f"{what} didn't come back"


with open_tab(*PLAIN) as tab:
    tab.open_night(4, held=["bell"])
    tab.click("Withydale")
    expect_unchanged_by_reset(tab, "one o'clock", is_same)
    tab.open_night(8, held=["bell"])
    expect_unchanged_by_reset(tab, "moonset", is_same)

with open_tab(*ACCELERATED) as tab:
    # All that's painted from each height comes back, even when the GPU was keeping it.
    for hour, place in enumerate(["the gate", "the pump", "the mere", "the pass", "Withydale"]):
        tab.open_night(hour, held=["jar"])
        tab.click(place)
        expect_unchanged_by_reset(tab, f"hour {hour}", is_alike)

    # This page is reset a second time, as its hour goes by. It ends like one that has just opened.
    tab.click("Sink to two o’clock")
    reset_graphics(tab)
    assert becomes_true(lambda: tab.call("() => hour.innerText") == "Two o’clock")
    tab.wait_for_frames()
    two = look(tab)
    tab.visit("", "#hour")
    assert becomes_true(lambda: is_alike(two, look(tab)), seconds=3), "a reset spoiled the next hour"

    # A reset that comes before the first frame is one that the page is never told of.
    tab.send("Page.navigate", url=tab.address)
    tab.send("Browser.crashGpuProcess")
    tab.wait_for("#hour")
    assert becomes_true(lambda: is_alike(two, look(tab))), "a reset spoiled the page as it opened"
