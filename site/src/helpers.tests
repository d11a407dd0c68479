// Steps that the page tests share.
import json
import test_tabs { BrowserTab, css, open_blank_tab, wait }
import ./rules/ground { Point }
import ./rules/held { Detail }

// Few frames are drawn, so that a whole night takes little time.
pub fn open_night() -> BrowserTab {
  tab = open_blank_tab()
  tab.set_frame_rate(1)
  tab.visit("/")
  tab
}

pub fn pass_hour(tab: BrowserTab) {
  tab.click(css("#onward"))
  wait(5s)
}

// Passes an hour for each of these places, with the light on it.
pub fn shine(tab: BrowserTab, places: [Str]) {
  for place in places {
    tab.click(place)
    pass_hour(tab)
  }
}

pub fn text_of(tab: BrowserTab, selector: Str) -> Text { tab.texts(css(selector)).join(" | ") }

// Opens the night after these choices, which are given as they are saved.
pub fn open_bookmark(saved: Str) -> BrowserTab {
  tab = open_night()
  tab.store(:local, "bookmark", saved)
  tab.reload()
  wait(2s)
  tab
}

pub fn open_after(aims: [Point?], held: [Detail] = []) -> BrowserTab {
  details = `{"details":` + json.encode(held.list()) + "}"
  open_bookmark(`{"aims":` + json.encode(aims.list()) + `,"held":` + details + "}")
}

// Where a point on the ground is drawn. At moonrise the picture is 320 units across its shorter
// side, and centered 40 units above the foot of the house.
pub fn pixel_of(tab: BrowserTab, x: Int, y: Int) -> (F64, F64) {
  box = tab.bounding_box(css("#sky"))
  scale = min(box.width, box.height) / 320.0
  (box.width / 2.0 + F64(x) * scale, box.height / 2.0 + F64(y + 40) * scale)
}
