import test_tabs { BrowserTab, css, wait }
import ../helpers { open_night, text_of }
import ../picture/helpers as pixels { open_picture }

with test_tabs

const laptop = (1366, 768)

fn top_of_words(tab: BrowserTab) -> F64 { tab.bounding_box(css("#hour")).y }

fn is_in_view(tab: BrowserTab, target: Str) -> Bool {
  box = tab.bounding_box(target)
  0.0 <= box.y and box.y + box.height <= F64(laptop.1)
}

// Presses a key, and gives how far down that scrolls the words.
fn scroll_of(tab: BrowserTab, key: Str) -> F64 {
  before = top_of_words(tab)
  tab.press(key)
  wait(1s)
  before - top_of_words(tab)
}

test "the keys scroll a new night before anything has been touched" {
  set_time_limit(2m)
  key = each("pagedown", "space", "down", "end")
  tab = open_picture(0, [], [], laptop)
  expect not is_in_view(tab, "Rise to ten o’clock")
  expect scroll_of(tab, key) > 0.0
  if key == "end" { expect is_in_view(tab, "Rise to ten o’clock") }
  expect scroll_of(tab, "home") < 0.0 and is_in_view(tab, css("h1"))
}

test "after a reload at moonset, Page Down goes through every ending, and the night is kept" {
  set_time_limit(2m)
  tab = open_picture(8, [], [:matchbox], laptop)
  saved = tab.stored(:local, "bookmark")
  var pages = 0
  while not is_in_view(tab, "Rise again") {
    // A page overlaps the one before by at least a line, so no line is missed.
    expect 300.0 < scroll_of(tab, "pagedown") <= F64(laptop.1) - 30.0
      or is_in_view(tab, "Rise again")
    pages += 1
  }

  for _ in 0..2 { tab.press("pagedown") }
  expect pages >= 3 and tab.count(css(".ending")) == 5
  expect text_of(tab, "h2") == "Five o’clock" and tab.stored(:local, "bookmark") == saved
}

test "at moonset, Tab stops at the words before it goes on to Rise again" {
  tab = open_picture(8, [], [], laptop)
  tab.press("tab")
  expect tab.is_focused(css("#sky"))
  expect scroll_of(tab, "tab") == 0.0 and tab.is_focused(css(".leaf"))
  tab.press("tab")
  expect tab.is_focused("Rise again")
}

test "after a click on the picture, Page Down scrolls the words and the down arrow moves the light" {
  tab = open_picture(2, [], [], laptop)
  tab.click(css("#sky"))
  forecast = text_of(tab, ".forecast")
  expect scroll_of(tab, "pagedown") > 0.0 and text_of(tab, ".forecast") == forecast
  expect scroll_of(tab, "pageup") < 0.0 and text_of(tab, ".forecast") == forecast
  expect scroll_of(tab, "down") == 0.0 and text_of(tab, ".forecast") != forecast
}
