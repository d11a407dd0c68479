// How the style sheet shares out a window.
import test_tabs { BoundingBox, BrowserTab, css, wait }
import ./country/spots { spots_at }
import ./rules/ground { point }
import ./testing/page { is_in_view, open_at, open_night, shine, text_of, usual_windows }
import ./testing/pixels { picture_at }

with test_tabs

fn canvas_of(tab: BrowserTab) -> BoundingBox { tab.bounding_box(css("#sky")) }

fn scrolls_sideways(tab: BrowserTab) -> Bool {
  tab.overflows_horizontally(css("html, .leaf, .forecast, .key, dialog"))
}

test "a window that is zoomed far in has a picture to touch, and a forecast and a key to read" {
  set_time_limit(3m)
  window = each((455, 256), (480, 270), (426, 240), (320, 256))
  tab = open_night()
  tab.resize(window.0, window.1)
  tab.click("a sheep’s bell")
  shine(tab, ["nowhere", "nowhere"])
  wait(4s)
  (before, picture) = (canvas_of(tab), picture_at(tab, 2))
  expect before.width >= 160.0 and before.height >= 160.0 and is_in_view(tab, css("#sky"), window)

  // Joss is at the fold.
  expect picture.has_ring(point(180, -1080))
  picture.finger_down(point(700, 1800))
  tab.finger_up()
  expect text_of(tab, ".forecast").starts_with("My light will fall on the mere")

  tab.click("Pump Lane")
  tab.scroll_by(css("#onward"), 0.0, -5000.0)
  expect canvas_of(tab) == before
  expect text_of(tab, ".forecast")
    == "My light will fall on Pump Lane, and reach ten people’s paths. Six wish for light, and two for the dark."
  expect is_in_view(tab, css(".forecast, .key li"), window) and not scrolls_sideways(tab)
}

test "on a small phone held sideways, no place moves the picture or hides its captions" {
  set_time_limit(2m)
  window = each((568, 320), (640, 360))
  tab = open_at(2, held: [:bell, :jar, :ticket], window: window)
  before = canvas_of(tab)
  expect spots_at(:streets).size == 10
  for spot in spots_at(:streets) {
    tab.click(spot.name)
    expect text_of(tab, ".forecast").contains(spot.name) and canvas_of(tab) == before
    expect is_in_view(tab, css("#sky, .forecast, .key li"), window)
  }
}

// Windows of this width, from the lowest to a tall one. Most are a whole number of rems high, or a
// pixel less, since a layout is tightest just where it gives way to another.
fn windows_as_wide_as(width: Int) -> List<(Int, Int)> {
  [240, 256, 271, 272, 288, 319, 320, 360, 400, 431, 432, 512, 640, 900, width, width - 1].map(
    height => (width, height)
  )
}

fn expect_roomy(tab: BrowserTab, window: (Int, Int)) {
  picture = canvas_of(tab)
  expect picture.width >= 160.0 and picture.height >= 160.0
  expect not scrolls_sideways(tab)

  // Nothing lies over anything else, and the dial is on the picture.
  parts = tab.bounding_boxes(css("#sky, .forecast, .key, .leaf"))
  for i, part in parts { expect not parts[..i].any(other => part.overlaps(other)) }
  for item in tab.bounding_boxes(css(".key li")) {
    expect parts.count(part => part.overlaps(item)) == 1
  }

  dial = tab.bounding_box(css(".dial"))
  expect parts.filter(part => part.overlaps(dial)) == [picture]

  if window.1 >= 320 {
    expect is_in_view(tab, css("#sky, .forecast, .key li, .leaf"), window)

    // This is three lines of words.
    expect tab.bounding_box(css(".leaf")).height >= 84.0
  }
}

fn expect_roomy_under_any_light(windows: [(Int, Int)]) {
  tab = open_at(4, held: [:watch, :bell, :matchbox])
  var in_the_dark = List<BoundingBox>()
  for window in windows {
    tab.resize(window.0, window.1)
    expect_roomy(tab, window)
    in_the_dark.push(canvas_of(tab))
  }

  // This light has about the longest forecast that there can be.
  tab.resize(1280, 800)
  before = canvas_of(tab)
  picture_at(tab, 4).point_at(point(2200, -1240))
  tab.pointer_down()
  expect text_of(tab, ".forecast").contains("Martha’s, Joss’s and Wilf’s among them. Twenty-")
  expect canvas_of(tab) == before
  tab.pointer_up()
  for i, window in windows {
    tab.resize(window.0, window.1)
    expect_roomy(tab, window)
    expect canvas_of(tab) == in_the_dark[i]
  }
}

test "in any window from 320 by 240, all can be read, and a light leaves the picture as it is" {
  set_time_limit(5m)
  width = each(320, 360, 426, 480, 511, 512, 568, 639, 640, 720, 832, 833, 1100, 2560)
  expect_roomy_under_any_light(windows_as_wide_as(width))
}

test "in the five usual windows too, a light leaves the picture as it is" {
  set_time_limit(2m)
  expect_roomy_under_any_light(usual_windows)
}

test "the key stays in view and covers nothing, however far the words are scrolled" {
  set_time_limit(3m)
  (hour, window) = (each(0, 4, 8), each(usual_windows))
  tab = open_at(hour, window: window)
  for scroll in [0.0, 5000.0] {
    tab.scroll_by(css(".leaf"), 0.0, scroll)
    expect_roomy(tab, window)
  }
}

test "where the words have least room, no hour and no dialog has to be scrolled sideways" {
  set_time_limit(3m)
  hour = each(0..=8)
  tab = open_at(hour, aims: [point(-58, 92)], held: [:bell, :jar, :ticket])
  for (width, height) in [(320, 240), (320, 320), (512, 320)] {
    tab.resize(width, height)
    expect not scrolls_sideways(tab)
    if hour is not 1 | 8 { continue }
    tab.click(if hour == 1 { "Start over" } else { "Look beneath the numbers" })
    wait(1s)
    expect is_in_view(tab, css("dialog"), (width, height)) and not scrolls_sideways(tab)
    tab.click(if hour == 1 { "Cancel" } else { "Close" })
  }
}

test "the five usual windows keep the picture that the names are tested on, and their words" {
  set_time_limit(2m)
  tab = open_at(2)
  for (window, picture, words) in [
    ((1280, 800), (768.0, 722.0), (512.0, 800.0)),
    ((1920, 1080), (1312.0, 1002.0), (608.0, 1080.0)),
    ((390, 800), (390.0, 349.0), (390.0, 364.0)),
    ((360, 640), (360.0, 269.0), (360.0, 284.0)),
    ((844, 390), (460.0, 299.0), (384.0, 390.0)),
  ] {
    tab.resize(window.0, window.1)
    boxes = tab.bounding_boxes(css("#sky, .leaf"))
    expect boxes.map(box => (box.width.round(), box.height.round())) == [picture, words]
  }
}

test "where the whole page scrolls, the picture is in view while an hour goes by, and after it" {
  tab = open_at(0, window: (320, 240))
  tab.click("the gate")
  expect not is_in_view(tab, css("#sky"), (320, 240))
  tab.click(css("#onward"))
  wait(1s)
  expect is_in_view(tab, css("#sky"), (320, 240))
  wait(4s)
  expect text_of(tab, "h2") == "Ten o’clock" and is_in_view(tab, css("#sky"), (320, 240))
}
