// How the style sheet shares out a window.
import test_tabs { BoundingBox, BrowserTab, css, wait }
import ./country/spots { spots_at }
import ./helpers { open_night, shine, text_of }
import ./picture/helpers as pixels { camera_of, has_ring, open_picture }
import ./rules/ground { point }

with test_tabs

fn picture_of(tab: BrowserTab) -> BoundingBox { tab.bounding_box(css("#sky")) }

fn is_inside(box: BoundingBox, window: (Int, Int)) -> Bool {
  0.0 <= box.x
    and box.x + box.width <= F64(window.0) + 0.5
    and 0.0 <= box.y
    and box.y + box.height <= F64(window.1) + 0.5
}

fn is_in_view(tab: BrowserTab, selector: Str, window: (Int, Int)) -> Bool {
  tab.bounding_boxes(css(selector)).all(box => is_inside(box, window))
}

fn scrolls_sideways(tab: BrowserTab) -> Bool {
  tab.overflows_horizontally(css("html, .leaf, .forecast, .key, dialog"))
}

test "a window that is zoomed far in has a picture to touch, and a forecast and a key to read" {
  set_time_limit(3m)
  window = each((455, 256), (480, 270), (426, 240), (320, 256))
  tab = open_night()
  tab.resize(window.0, window.1)
  tab.click("a sheep’s bell")
  shine(tab, ["nowhere", "nowhere"])
  wait(4s)
  (before, camera) = (picture_of(tab), camera_of(tab, 2))
  expect before.width >= 160.0 and before.height >= 160.0 and is_inside(before, window)

  // Joss is at the fold.
  expect has_ring(tab, camera, point(180, -1080))
  mere = point(700, 1800)
  tab.finger_down(css("#sky"), camera.left_of(mere), camera.top_of(mere))
  tab.finger_up()
  expect text_of(tab, ".forecast").starts_with("My light will fall on the mere")

  tab.click("Pump Lane")
  tab.scroll_by(css("#onward"), 0.0, -5000.0)
  expect picture_of(tab) == before
  expect text_of(tab, ".forecast")
    == "My light will fall on Pump Lane, and reach ten people’s paths. Six wish for light, and two for the dark."
  expect is_in_view(tab, ".forecast, .key li", window) and not scrolls_sideways(tab)
}

test "on a small phone held sideways, no place moves the picture or hides its captions" {
  set_time_limit(2m)
  window = each((568, 320), (640, 360))
  tab = open_picture(2, [], [:bell, :jar, :ticket], window)
  before = picture_of(tab)
  expect spots_at(:streets).size == 10
  for spot in spots_at(:streets) {
    tab.click(spot.name)
    expect text_of(tab, ".forecast").contains(spot.name) and picture_of(tab) == before
    expect is_in_view(tab, "#sky, .forecast, .key li", window)
  }
}
