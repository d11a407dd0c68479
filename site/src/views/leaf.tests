import json
import test_tabs { BrowserTab, css }
import ../rules/bookmark { Bookmark }
import ../rules/hours { Height }
import ../testing/page { is_in_view, open_at, pass_hour, saved_at, text_of }

with test_tabs

const laptop = (1366, 768)

fn top_of_words(tab: BrowserTab) -> F64 { tab.bounding_box(css("#hour")).y }

// Presses a key, and gives how far down that scrolls the words.
fn scroll_of(tab: BrowserTab, key: Str) -> F64 {
  before = top_of_words(tab)
  tab.press(key)
  before - top_of_words(tab)
}

test "the keys scroll a new night before anything has been touched" {
  set_time_limit(2m)
  key = each("pagedown", "space", "down", "end")
  tab = open_at(0, window: laptop)
  expect not is_in_view(tab, "Rise to ten o’clock", laptop)
  expect scroll_of(tab, key) > 0.0
  if key == "end" { expect is_in_view(tab, "Rise to ten o’clock", laptop) }
  expect scroll_of(tab, "home") < 0.0 and is_in_view(tab, css("h1"), laptop)
}

test "after a reload at moonset, Page Down goes through every ending, and the night is kept" {
  set_time_limit(2m)
  tab = open_at(8, held: [:matchbox], window: laptop)
  saved = tab.stored(:local, "bookmark")
  var pages = 0
  while not is_in_view(tab, "Rise again", laptop) {
    // A page overlaps the one before by at least a line, so no line is missed.
    expect 300.0 < scroll_of(tab, "pagedown") <= F64(laptop.1) - 30.0
      or is_in_view(tab, "Rise again", laptop)
    pages += 1
  }

  for _ in 0..2 { tab.press("pagedown") }
  expect pages >= 3 and tab.count(css(".ending")) == 5
  expect text_of(tab, "h2") == "Five o’clock" and tab.stored(:local, "bookmark") == saved
}

test "at moonset, Tab stops at the words before it goes on to Rise again" {
  tab = open_at(8, window: laptop)
  tab.press("tab")
  expect tab.is_focused(css("#sky"))
  expect scroll_of(tab, "tab") == 0.0 and tab.is_focused(css(".leaf"))
  tab.press("tab")
  expect tab.is_focused("Rise again")
}

test "after a click on the picture, Page Down scrolls the words and the down arrow moves the light" {
  tab = open_at(2, window: laptop)
  tab.click(css("#sky"))
  forecast = text_of(tab, ".forecast")
  expect scroll_of(tab, "pagedown") > 0.0 and text_of(tab, ".forecast") == forecast
  expect scroll_of(tab, "pageup") < 0.0 and text_of(tab, ".forecast") == forecast
  expect scroll_of(tab, "down") == 0.0

  // The light has made one move of 240 units from the picture's middle, where a pixel is about 7.
  tab.click(css("#onward"))
  saved = json.decode<Bookmark>(tab.stored(:local, "bookmark") else "")
  aim = saved.aims[2] else panic("the clouds were parted")
  expect aim.squared_distance(Height.streets.middle().moved(0, 240)) < 10 * 10
}

// Each of these leaves the focus in a different place, or nowhere.
type LastStep =
  | opened_the_page
  | clicked_the_picture
  | clicked_the_forecast
  | clicked_the_words
  | chose_a_place
  | began_the_hour
  | passed_the_hour
  | passed_it_in_another_tab
  | canceled_starting_over

fn take_step(tab: BrowserTab, step: LastStep) {
  match step {
    :opened_the_page => {}
    :clicked_the_picture => tab.click(css("#sky"))
    :clicked_the_forecast => tab.click(css(".forecast"))
    :clicked_the_words => tab.click(css(".opening"))
    :chose_a_place => tab.click("the pump")
    :began_the_hour => tab.click(css("#onward"))
    :passed_the_hour => pass_hour(tab)
    :passed_it_in_another_tab => {
      tab.click("the pump")
      tab.store(:local, "bookmark", saved_at(2))
    }
    :canceled_starting_over => for button in ["Start over", "Cancel"] { tab.click(button) }
  }
}

test "whatever the reader did last, and in each layout, the usual keys scroll the words both ways" {
  set_time_limit(5m)
  (step, window) = (each(LastStep.all), each(laptop, (360, 640), (455, 256)))
  tab = open_at(1, window: window)
  take_step(tab, step)
  forecast = text_of(tab, ".forecast")

  // A button keeps Space for itself, and the picture keeps the arrows.
  var pairs = [("pagedown", "pageup"), ("end", "home"), ("ctrl+end", "ctrl+home")].list()
  if step is not :chose_a_place | :canceled_starting_over { pairs.push(("space", "shift+space")) }
  if step != :clicked_the_picture { pairs.push(("down", "up")) }

  _ = scroll_of(tab, "home")
  for (down, up) in pairs {
    distance = scroll_of(tab, down)
    expect distance > 0.0 and scroll_of(tab, up) == -distance
    if not down.ends_with("end") { expect distance < F64(window.1) }
  }

  expect text_of(tab, ".forecast") == forecast
}

test "at moonset there is no light to move, so on the picture the arrows scroll the words" {
  tab = open_at(8, window: laptop)
  tab.click(css("#sky"))
  expect scroll_of(tab, "down") > 0.0 and scroll_of(tab, "up") < 0.0
}

test "Space presses a button that has the focus, and scrolls nothing" {
  tab = open_at(0, window: laptop)
  tab.focus("a jam jar")
  expect scroll_of(tab, "space") == 0.0
  expect text_of(tab, ".details [aria-pressed=true]") == "a jam jar"
}

test "the register and the question about starting over keep their own keys" {
  set_time_limit(2m)
  (hour, button) = each((2, "Start over"), (8, "Look beneath the numbers"))
  tab = open_at(hour, window: laptop)
  tab.click(button)
  for key in ["pageup", "up", "home", "pagedown", "down", "end"] {
    expect scroll_of(tab, key) == 0.0
  }

  if hour == 8 {
    tab.press_in("Hour", "end")
    expect tab.value("Hour") == "8"
  }

  tab.press_in(if hour == 8 { "Close" } else { "Cancel" }, "space")
  expect tab.count(css("dialog")) == 0
}
