#!/usr/bin/env -S python3 -B
"""Copied or read out, a passage has the words and spaces that it has on the screen."""
from chromium import open_tab

OPENINGS = {
    0: "I come up no higher than a windowsill",
    1: "I am over the chimneys",
    2: "The doors have run together",
    4: "Here is the top of the night",
    5: "I tip, very slightly",
    8: "I come down behind the knoll",
}


def copied(tab, selector):
    """What selecting each of these elements gives."""
    return tab.call("""selector => [...document.querySelectorAll(selector)].map(it => {
        getSelection().selectAllChildren(it)
        return getSelection().toString()
    })""", selector)


def spoken(tab, selector):
    """The text in each of these elements, as a screen reader is given it."""
    nodes = tab.send("Accessibility.getFullAXTree")["nodes"]
    by_id = {it["nodeId"]: it for it in nodes}
    by_element = {it.get("backendDOMNodeId"): it for it in nodes}

    def text_of(node):
        if node["role"]["value"] == "StaticText":
            return node["name"]["value"]
        return "".join(text_of(by_id[child]) for child in node["childIds"])

    root = tab.send("DOM.getDocument")["root"]["nodeId"]
    found = tab.send("DOM.querySelectorAll", nodeId=root, selector=selector)["nodeIds"]
    elements = [tab.send("DOM.describeNode", nodeId=it)["node"]["backendNodeId"] for it in found]
    return [text_of(by_element[it]) for it in elements]


with open_tab() as tab:
    for hour, opening in OPENINGS.items():
        tab.open_night(hour)
        for [text] in [copied(tab, ".opening"), spoken(tab, ".opening")]:
            assert text.startswith(opening), f"hour {hour} begins {text[:20]!r}"


def expect_as_written(tab, selector):
    """A heading may be shown in capitals. Otherwise each has just the text that the page wrote."""
    written = tab.call("it => [...document.querySelectorAll(it)].map(it => it.textContent)", selector)
    assert written
    for given in [copied(tab, selector), spoken(tab, selector)]:
        for text, source in zip(given, written, strict=True):
            words = " ".join(source.split())
            assert text in [words, words.upper()], f"{words!r} is given as {text!r}"


# Joss and Ida turn in this night, so it has their reasons and their causes too.
AIMS = [{"x": -58, "y": 92}, None, {"x": 2700, "y": 480}]

with open_tab() as tab:
    for hour in range(9):
        tab.open_night(hour, held=["bell", "jar", "ticket"], aims=AIMS)
        expect_as_written(tab, "p, h1, h2, h3, h4, li, button")
    tab.click("Look beneath the numbers")
    expect_as_written(tab, "dialog :is(p, h2, button)")
