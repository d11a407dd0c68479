// How a mouse, a finger and the arrow keys aim the light.
import json
import test_tabs { TestColor, css, wait }
import ../country/people { world }
import ../country/places { Valley }
import ../country/spots { spots_at }
import ../rules/bookmark { Bookmark }
import ../rules/ground { point }
import ../rules/hours { Height }
import ../testing/aims { night_at }
import ../testing/page { open_at, open_night, pass_hour, text_of }
import ../testing/pixels { picture_at }
import ./scene { scene_of }

with test_tabs

test "the light is dragged over the picture, and clears the dark only where it is" {
  tab = open_night()
  (picture, gate, butt) = (picture_at(tab, 0), point(-58, 92), point(118, 16))
  picture.point_at(gate)
  tab.pointer_down()
  expect text_of(tab, ".forecast").contains("on the gate")
  picture.point_at(butt)
  tab.pointer_up()
  picture.point_at(gate)
  wait(3s)
  expect text_of(tab, ".forecast").contains("on the water butt")
  expect picture.color_of(butt.moved(11, 0)).a < 110 and picture.color_of(gate.moved(11, 0)).a > 150

  // The light's radius is 26, so the ground is dark again 30 units from its middle.
  expect picture.color_of(butt.moved(0, 21)).a < 110 and picture.color_of(butt.moved(0, 30)).a > 150
}

// Footsteps are gold, and nothing else out of doors has much red in it.
fn is_footstep(color: TestColor) -> Bool { color.r > 130 }

test "a wide window doesn't show a part of Joss's path that a touch can't light" {
  tab = open_night()
  tab.resize(1920, 1080)
  wait(2s)

  // This is where he goes up the back lane, to the east of the garden.
  path = world.moonrise.lives[0].path(0, world.roads)
  step = path.first_where(it => it.at.x > 186 and it.at.y < 40) else panic("he passes the house")
  picture = picture_at(tab, 0)
  is_drawn = is_footstep(picture.color_of(step.at))
  picture.point_at(step.at)
  tab.pointer_down()
  expect is_drawn == text_of(tab, ".forecast").ends_with("one person’s path.")
}

test "in a window of any shape, no footstep is drawn that the light can't be put on" {
  set_time_limit(3m)
  window = each((1500, 500), (900, 1400))
  var out_of_reach = 0
  for hour in 0..=4 {
    tab = open_at(hour, window: window)
    night = night_at(hour)
    picture = picture_at(tab, hour)
    steps = scene_of(night, none, world.roads).footsteps.filter(step => {
      (x, y) = picture.pixel_of(step.at)
      picture.has_pixel(x, y) and not step.is_lit_by(night.height().light_on(step.at))
    })

    out_of_reach += steps.size
    for i in 0..steps.size by 7 { expect not is_footstep(picture.color_of(steps[i].at)) }

    tab.close()
  }

  expect out_of_reach > 0
}

test "the keyboard can light Joss's way home at three o'clock, as a mouse can" {
  tab = open_at(6, held: [:bell])
  for spot in spots_at(:streets) {
    tab.click(spot.name)
    expect not text_of(tab, ".forecast").contains("Joss")
  }

  tab.click("the fell")
  for key in ["down", "down", "right"] { tab.press_in(css("#sky"), key) }
  expect text_of(tab, ".forecast").contains("Joss’s")
}

test "at every height, the arrow keys move the light every way, and can't step over a footstep" {
  set_time_limit(3m)
  (hour, (across, down, sign)) = (each(0..=4), each(("right", "down", 1), ("left", "up", -1)))
  (tab, height) = (open_at(hour), Height.all[hour])
  start = spots_at(height)[0]
  tab.click(start.name)
  for key in [across, down] { tab.press_in(css("#sky"), key) }
  tab.click(css("#onward"))

  saved = json.decode<Bookmark>(tab.stored(:local, "bookmark") else "")
  moved = saved.aims[hour] else panic("the clouds were parted")
  expect 0 < sign * (moved.x - start.at.x) <= height.light_radius
  expect 0 < sign * (moved.y - start.at.y) <= height.light_radius
}

test "a right click and Ctrl with an arrow leave the clouds shut, and the arrow alone parts them" {
  tab = open_at(2)
  tab.right_click(css("#sky"))
  expect text_of(tab, ".forecast").starts_with("The clouds are shut.")
  tab.press_in(css("#sky"), "ctrl+left")
  expect text_of(tab, ".forecast").starts_with("The clouds are shut.")
  tab.press_in(css("#sky"), "left")
  expect text_of(tab, ".forecast")
    == "My light will fall east of Pump Lane, and reach twelve people’s paths. Seven wish for light, and two for the dark."
}

test "at midnight Far Ember can be lit, but isn't named" {
  tab = open_at(3)
  picture_at(tab, 3).finger_down(Valley.ember.green())
  tab.finger_up()
  expect text_of(tab, ".forecast")
    == "My light will fall east of High Harle, and reach three people’s paths. Three wish for light, and none for the dark."
  expect not tab.screen().contains("Far Ember")
  pass_hour(tab)
  expect tab.is_visible("Far Ember")
}
