import test_tabs { css, wait }
import ./helpers { open_night, pass_hour, pixel_of, text_of }

with test_tabs

test "starting over asks first, and stops an hour that is going by" {
  tab = open_night()
  pass_hour(tab)
  tab.click("Start over")
  tab.click("Cancel")
  expect text_of(tab, "h2") == "Ten o’clock"

  tab.click(css("#onward"))
  tab.click("Start over")
  tab.click("Go back to moonrise")
  wait(6s)
  expect text_of(tab, "h2") == "Nine o’clock" and tab.is_enabled("Rise to ten o’clock")
}

test "on a phone the picture is above the words, and a touch aims the light" {
  tab = open_night()
  tab.resize(390, 800)
  expect not tab.overflows_horizontally(css("html"))
    and not tab.overflows_horizontally(css(".leaf"))
  expect not tab.bounding_box(css("#sky")).overlaps(tab.bounding_box(css(".leaf")))
  (x, y) = pixel_of(tab, -58, 92)
  tab.finger_down(css("#sky"), x, y)
  tab.cancel_touch()
  tab.point_at(css("#sky"), 5.0, 5.0)
  expect text_of(tab, ".forecast").contains("on the gate")
}

test "pressing things at random breaks nothing" {
  set_time_limit(2m)
  open_night().run_random_steps(60)
}
