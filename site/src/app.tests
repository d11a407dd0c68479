import test_tabs { BrowserTab, css, wait }
import ./country/people { world }
import ./rules/ground { point }
import ./rules/held { Detail }
import ./rules/night { Night }
import ./testing/aims { aim_named }
import ./testing/page { open_night, pass_hour, text_of }
import ./testing/pixels { picture_at }
import ./testing/sentences { expect_true_of, members_of, numbers_in }

with test_tabs

// A browser shows a line break as a space.
fn passage_of(detail: Detail, night: Night) -> Text {
  night.lives[detail.owner].now.closely.replace("\n", " ")
}

// Checks the page, from above the kitchen, against the lives beneath it.
fn expect_told(tab: BrowserTab, night: Night, held: [Detail]) {
  // Each summary is about those who live in the place that it names.
  names = tab.texts(css(".summaries b"))
  expect names.size == [6, 4, 3, 1, 3, 4, 6][night.hour() - 1]
  for i, said in tab.texts(css(".summaries p")) {
    expect_true_of(said[names[i].size..], members_of(names[i], night))
  }

  expect tab.texts(css(".glimpse p:last-child")) == held.map(it => passage_of(it, night))
  screen = tab.screen()
  for detail in Detail.all {
    life = night.lives[detail.owner]
    expect screen.contains(passage_of(detail, night)) == held.has(detail)
    if not held.has(detail) { expect not screen.contains(life.person.name.cut(' ').0) }
  }

  expect not tab.is_visible("Look beneath the numbers")
  expect (tab.count(css(".details button")) > 0) == (night.hour() == 1)
}

test "in every hour of a well-lit night, the page is true and keeps to what is held" {
  set_time_limit(3m)
  tab = open_night()
  var night = copy world.moonrise
  for thing in ["a jam jar", "a black ribbon"] { tab.click(thing) }
  for place in [
    "the doorstep", "the Dunnocks’", "the orchard", "Coldwater", "Withydale", "High Harle",
    "the mere",
  ] {
    hour = night.hour()
    night.pass_hour(aim_named(hour, place), world.roads)

    tab.click(place)
    will_reach = text_of(tab, ".forecast").cut_text(", and reach ").1 else ""
    expect (numbers_in(will_reach).first()?.0 else 0) == night.past[hour].reached
    pass_hour(tab)
    expect_told(tab, night, [:jar, :ribbon])
  }

  pass_hour(tab)
  expect tab.is_visible("Look beneath the numbers")
}

test "the example in README.md plays as it's shown" {
  tab = open_night()
  for choice in ["a sheep’s bell", "the gate"] { tab.click(choice) }
  expect text_of(tab, ".forecast")
    == "My light will fall on the gate, and reach one person’s path: Joss’s."
  tab.click("Rise to ten o’clock")
  wait(5s)
  expect text_of(tab, "h2") == "Ten o’clock"
  expect text_of(tab, ".outcome")
    == "I let my light fall on the gate. It reached one person’s path, and one changed their plans. Now one means to follow the hoofprints, as far as the chapel gate."
}

test "starting over asks first, and stops an hour that is going by" {
  tab = open_night()
  pass_hour(tab)
  tab.click("Start over")
  tab.click("Cancel")
  expect text_of(tab, "h2") == "Ten o’clock"

  tab.click(css("#onward"))
  tab.click("Start over")
  tab.click("Go back to moonrise")
  wait(6s)
  expect text_of(tab, "h2") == "Nine o’clock" and tab.is_enabled("Rise to ten o’clock")
}

test "Escape keeps the night and its details, and starting over gives the kitchen's back" {
  set_time_limit(2m)
  tab = open_night()
  for thing in ["a sheep’s bell", "a jam jar", "a railway ticket"] { tab.click(thing) }
  for _ in 0..3 { pass_hour(tab) }
  tab.click("Start over")
  tab.press("escape")
  expect text_of(tab, "h2") == "Midnight"
  expect text_of(tab, ".glimpse h4") == "A sheep’s bell | A jam jar | A railway ticket"

  tab.click("Start over")
  tab.click("Go back to moonrise")
  expect text_of(tab, "h2") == "Nine o’clock" and text_of(tab, ".room") == "I have room for three."
  expect text_of(tab, ".details button")
    == "a sheep’s bell | a jam jar | a railway ticket | a black ribbon"
}

test "on a phone the picture is above the words, and a touch aims the light" {
  tab = open_night()
  tab.resize(390, 800)
  expect not tab.overflows_horizontally(css("html"))
    and not tab.overflows_horizontally(css(".leaf"))
  expect not tab.bounding_box(css("#sky")).overlaps(tab.bounding_box(css(".leaf")))
  picture_at(tab, 0).finger_down(point(-58, 92))
  tab.cancel_touch()
  tab.point_at(css("#sky"), 5.0, 5.0)
  expect text_of(tab, ".forecast").contains("on the gate")
}

test "pressing things at random breaks nothing" {
  set_time_limit(2m)
  open_night().run_random_steps(60)
}
