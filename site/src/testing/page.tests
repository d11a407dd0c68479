// Opens the page, and takes the steps that a reader would.
import json
import test_tabs { BrowserTab, css, open_blank_tab, wait }
import ../rules/ground { Point }
import ../rules/held { Detail }
import ../rules/hours { Hour }
import ./aims { aims_before }

// A laptop, a monitor, a phone, a small phone and a phone held sideways.
pub const usual_windows = [(1280, 800), (1920, 1080), (390, 800), (360, 640), (844, 390)]

// Opens whatever night the browser has, which at first is a new one. Few frames are drawn, so that
// a whole night takes little time.
pub fn open_night() -> BrowserTab {
  tab = open_blank_tab()
  tab.set_frame_rate(1)
  tab.visit("/")
  tab
}

// Opens a night at an hour. The clouds stayed shut in the hours that `aims` leaves out.
pub fn open_at(
  hour: Hour,
  aims: [Point?] = [],
  held: [Detail] = [],
  window: (Int, Int)? = none,
) -> BrowserTab {
  tab = open_saved(saved_at(hour, aims: aims, held: held))
  if window is some((width, height)) {
    tab.resize(width, height)
    wait(2s)
  }

  tab
}

// That night as it's saved. The text isn't made by Bookmark, so old saves are seen to open.
pub fn saved_at(hour: Hour, aims: [Point?] = [], held: [Detail] = []) -> Text {
  details = held.map(it => "\"{it.name}\"").join(",")
  `{"aims":` + json.encode(aims_before(hour, aims)) + `,"held":{"details":[` + details + `]}}`
}

// This is for a test of the saved text itself.
pub fn open_saved(saved: Str) -> BrowserTab {
  tab = open_night()
  tab.store(:local, "bookmark", saved)
  tab.reload()
  wait(2s)
  tab
}

pub fn pass_hour(tab: BrowserTab) {
  tab.click(css("#onward"))
  wait(5s)
}

// Passes an hour for each of these places, with the light on it.
pub fn shine(tab: BrowserTab, places: [Str]) {
  for place in places {
    tab.click(place)
    pass_hour(tab)
  }
}

pub fn text_of(tab: BrowserTab, selector: Str) -> Text { tab.texts(css(selector)).join(" | ") }

// Whether the whole of each thing that the target matches is inside the window.
pub fn is_in_view(tab: BrowserTab, target: Str, window: (Int, Int)) -> Bool {
  tab.bounding_boxes(target).all(box => {
    0.0 <= box.x
      and box.x + box.width <= F64(window.0)
      and 0.0 <= box.y
      and box.y + box.height <= F64(window.1)
  })
}
