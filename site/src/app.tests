import test_tabs { BrowserTab, css, wait }
import ./country/people { world }
import ./rules/ground { point }
import ./rules/held { Detail }
import ./rules/night { Night }
import ./testing/aims { aim_named }
import ./testing/page { open_night, pass_hour, text_of }
import ./testing/pixels { picture_at }
import ./testing/sentences { expect_true_of, members_of, numbers_in }

with test_tabs

// A browser shows a line break as a space.
fn passage_of(detail: Detail, night: Night) -> Text {
  night.lives[detail.owner].now.closely.replace("\n", " ")
}

// Checks the page, from above the kitchen, against the lives beneath it.
fn expect_told(tab: BrowserTab, night: Night, held: [Detail]) {
  // Each summary is about those who live in the place that it names.
  names = tab.texts(css(".summaries b"))
  expect names.size == [6, 4, 3, 1, 3, 4, 6][night.hour() - 1]
  for i, said in tab.texts(css(".summaries p")) {
    expect_true_of(said[names[i].size..], members_of(names[i], night))
  }

  expect tab.texts(css(".glimpse p:last-child")) == held.map(it => passage_of(it, night))
  screen = tab.screen()
  for detail in Detail.all {
    life = night.lives[detail.owner]
    expect screen.contains(passage_of(detail, night)) == held.has(detail)
    if not held.has(detail) { expect not screen.contains(life.person.name.cut(' ').0) }
  }

  expect not tab.is_visible("Look beneath the numbers")
  expect (tab.count(css(".details button")) > 0) == (night.hour() == 1)
}

test "in every hour of a well-lit night, the page is true and keeps to what is held" {
  set_time_limit(3m)
  tab = open_night()
  var night = copy world.moonrise
  for thing in ["a jam jar", "a black ribbon"] { tab.click(thing) }
  for place in [
    "the doorstep", "the Dunnocks’", "the orchard", "Coldwater", "Withydale", "High Harle",
    "the mere",
  ] {
    hour = night.hour()
    night.pass_hour(aim_named(hour, place), world.roads)

    tab.click(place)
    will_reach = text_of(tab, ".forecast").cut_text(", and reach ").1 else ""
    expect (numbers_in(will_reach).first()?.0 else 0) == night.past[hour].reached
    pass_hour(tab)
    expect_told(tab, night, [:jar, :ribbon])
  }

  pass_hour(tab)
  expect tab.is_visible("Look beneath the numbers")
}

test "starting over asks first, and stops an hour that is going by" {
  tab = open_night()
  pass_hour(tab)
  tab.click("Start over")
  tab.click("Cancel")
  expect text_of(tab, "h2") == "Ten o’clock"

  tab.click(css("#onward"))
  tab.click("Start over")
  tab.click("Go back to moonrise")
  wait(6s)
  expect text_of(tab, "h2") == "Nine o’clock" and tab.is_enabled("Rise to ten o’clock")
}

test "on a phone the picture is above the words, and a touch aims the light" {
  tab = open_night()
  tab.resize(390, 800)
  expect not tab.overflows_horizontally(css("html"))
    and not tab.overflows_horizontally(css(".leaf"))
  expect not tab.bounding_box(css("#sky")).overlaps(tab.bounding_box(css(".leaf")))
  picture_at(tab, 0).finger_down(point(-58, 92))
  tab.cancel_touch()
  tab.point_at(css("#sky"), 5.0, 5.0)
  expect text_of(tab, ".forecast").contains("on the gate")
}

test "pressing things at random breaks nothing" {
  set_time_limit(2m)
  open_night().run_random_steps(60)
}
