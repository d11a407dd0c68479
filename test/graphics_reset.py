#!/usr/bin/env -S python3 -B
"""The picture comes back by itself after Chromium's GPU process is restarted."""
from chromium import becomes_true, open_tab

# Without this, Chromium gives up on the GPU after a few resets.
PLAIN = ["--disable-gpu-process-crash-limit"]


def reset_graphics(tab):
    """Returns once the browser has taken the picture away, and is able to draw again."""
    tab.call("""() => {
        window.wasLost = false
        addEventListener('contextlost', () => wasLost = true, true)
    }""")
    tab.send("Browser.crashGpuProcess")
    assert becomes_true(lambda: tab.call("""() => wasLost &&
        [...document.querySelectorAll('canvas')].every(it => !it.getContext('2d').isContextLost())
    """)), "the canvases weren't lost and restored"


def look(tab):
    story = tab.call("() => [document.body.innerText, localStorage.bookmark]")
    return story, tab.pixels(tab.box("#sky"))


def expect_unchanged_by_reset(tab, what):
    before = look(tab)
    reset_graphics(tab)
    assert becomes_true(lambda: look(tab) == before, seconds=3), f"{what} didn't come back"


with open_tab(*PLAIN) as tab:
    tab.open_night(4, held=["bell"])
    tab.click("Withydale")
    expect_unchanged_by_reset(tab, "one o'clock")
    tab.open_night(8, held=["bell"])
    expect_unchanged_by_reset(tab, "moonset")
