import json
import test_tabs { TestColor, css, wait }
import ../country/people { world }
import ../country/spots { spots_at }
import ../rules/bookmark { Bookmark }
import ../rules/ground { point }
import ../rules/held { Detail }
import ../rules/hours { Height }
import ../testing/aims { night_at }
import ../testing/page { open_at, open_night, pass_hour, shine, text_of }
import ../testing/pixels { changed, picture_at, rgb, unchanged }

with test_tabs

test "the picture draws back from the house as the moon rises" {
  tab = open_night()
  wait(2s)
  before = tab.color_at(css("#land"), 300.0, 300.0)
  pass_hour(tab)
  wait(4s)
  expect tab.color_at(css("#land"), 300.0, 300.0) != before
}

test "the light is dragged over the picture, and clears the dark only where it is" {
  tab = open_night()
  (picture, gate, butt) = (picture_at(tab, 0), point(-58, 92), point(118, 16))
  picture.point_at(gate)
  tab.pointer_down()
  expect text_of(tab, ".forecast").contains("on the gate")
  picture.point_at(butt)
  tab.pointer_up()
  picture.point_at(gate)
  wait(3s)
  expect text_of(tab, ".forecast").contains("on the water butt")
  expect picture.color_of(butt.moved(11, 0)).a < 110 and picture.color_of(gate.moved(11, 0)).a > 150

  // The light's radius is 26, so the ground is dark again 30 units from its middle.
  expect picture.color_of(butt.moved(0, 21)).a < 110 and picture.color_of(butt.moved(0, 30)).a > 150
}

test "the footsteps in the light are drawn white, and those outside it aren't" {
  tab = open_night()
  (picture, step) = (picture_at(tab, 0), point(108, 24))
  wait(3s)
  expect picture.color_of(step).b < 200
  tab.click("the water butt")
  wait(3s)
  expect picture.color_of(step) == TestColor { r: 255, g: 255, b: 255, a: 255 }
  tab.click("the gate")
  wait(3s)
  expect picture.color_of(step).b < 200
}

test "the Tolleys can be seen in their kitchen only while the moon is low" {
  tab = open_night()
  (picture, ida) = (picture_at(tab, 0), point(26, -20))
  wait(2s)

  // This is the green of Ida's dress.
  expect picture.color_of(ida) == TestColor { r: 63, g: 125, b: 107, a: 255 }
  pass_hour(tab)
  wait(4s)
  expect picture.color_of(ida).a < 255
}

test "people are drawn where they are, blue if they have turned, and ringed only if held" {
  set_time_limit(2m)
  tab = open_night()
  tab.click("a jam jar")
  shine(tab, ["the water butt", "nowhere"])
  wait(4s)

  // Joss is at the fold, as he meant to be. Kit caught the moon, and has taken it to the oak.
  (picture, fold, oak) = (picture_at(tab, 2), point(180, -1080), point(1090, 400))
  expect picture.color_of(fold) == unchanged and not picture.has_ring(fold)
  expect picture.color_of(oak) == changed and picture.has_ring(oak)

  // In the dark, he would have been at the foot of the knoll.
  expect rgb(picture.color_of(point(-820, 330))) != rgb(unchanged)
}

test "with reduced motion the picture holds still, and arrives at once" {
  tab = open_night()
  tab.set_reduced_motion(true)
  shine(tab, ["nowhere", "nowhere"])
  wait(1s)
  picture = picture_at(tab, 2)
  expect picture.color_of(point(180, -1080)) == unchanged
  clouds = List.filled_by(5, i => picture.color_of(point(400 * i, -2000)))
  wait(15s)
  expect List.filled_by(5, i => picture.color_of(point(400 * i, -2000))) == clouds
}

test "the kitchen at moonset shows who and what came home" {
  wool = (243, 238, 226)
  dress = (63, 125, 107)
  (lane, floor, chair) = (point(-117, 106), point(-55, -10), point(26, -20))
  dark = picture_at(open_at(8), 8)
  expect rgb(dark.color_of(lane)) == wool and rgb(dark.color_of(floor)) != wool
  expect rgb(dark.color_of(chair)) != dress
  dark.tab.close()

  // Joss is shown the hoofprints, and Ida her mended strap.
  lit = picture_at(open_at(8, aims: [point(-58, 92), none, point(2700, 480)]), 8)
  expect rgb(lit.color_of(lane)) != wool and rgb(lit.color_of(floor)) == wool
  expect rgb(lit.color_of(chair)) == dress
}

test "the Tolleys' window goes dark when they have all gone out" {
  window = point(-18, -30)
  expect picture_at(open_at(2), 2).color_of(window).r > 200
  expect picture_at(open_at(6), 6).color_of(window).r < 120
}

test "a path is picked out in rose only if it belongs to a held detail" {
  // Nan's way to the orchard passes the foot of the lane.
  for (detail, is_hers) in [(Detail.ribbon, true), (Detail.ticket, false)] {
    tab = open_at(2, held: [detail])
    expect is_held_path(picture_at(tab, 2).color_of(point(-14, 560))) == is_hers
    tab.close()
  }
}

// A held person's path is a wash of rose, far fainter than a ring. Footsteps are gold and the
// ground is blue, so neither has both more red and more blue than green.
fn is_held_path(color: TestColor) -> Bool { color.r > color.g + 30 and color.b > color.g }

test "from every height above the kitchen, the light is drawn as wide as it falls" {
  set_time_limit(2m)
  for (hour, place, x, y, radius) in [
    (1, "the lane top", 215, -520, 120),
    (2, "the mere", 700, 1800, 480),
    (3, "the pass", 4000, 620, 1400),
    (4, "Owlcombe", -3900, -3700, 2800),
  ] {
    tab = open_at(hour)
    tab.click(place)
    wait(3s)
    picture = picture_at(tab, hour)
    expect picture.color_of(point(x + radius * 80 / 100, y)).a < 110
    expect picture.color_of(point(x + radius * 115 / 100, y)).a > 150
    tab.close()
  }
}

test "the kitchen has its roof on until the moon has set" {
  for hour in [1, 7, 8] {
    tab = open_at(hour)
    expect (picture_at(tab, hour).color_of(point(26, -12)).a == 255) == (hour == 8)
    tab.close()
  }
}

test "from the top of the night, only whoever is held is ringed" {
  // At one o'clock, Joss is at the tarn.
  for (detail, is_his) in [(Detail.bell, true), (Detail.ribbon, false)] {
    tab = open_at(4, held: [detail])
    expect picture_at(tab, 4).has_ring(point(620, -2720)) == is_his
    tab.close()
  }
}

test "while the hour goes by, whoever is lit is seen to take their new way" {
  tab = open_at(2)
  tab.set_reduced_motion(true)
  tab.click("the fell")
  tab.click(css("#onward"))
  wait(3s)

  // Joss has gone to the thorn tree, and not to the fell.
  expect text_of(tab, "h2") == "Eleven o’clock"
  expect picture_at(tab, 2).color_of(point(-620, -1850)) == changed
}

// Footsteps are gold, and nothing else out of doors has much red in it.
fn is_footstep(color: TestColor) -> Bool { color.r > 130 }

test "a wide window doesn't show a part of Joss's path that a touch can't light" {
  tab = open_night()
  tab.resize(1920, 1080)
  wait(2s)

  // This is where he goes up the back lane, to the east of the garden.
  path = world.moonrise.lives[0].path(0, world.roads)
  step = path.first_where(it => it.at.x > 186 and it.at.y < 40) else panic("he passes the house")
  picture = picture_at(tab, 0)
  is_drawn = is_footstep(picture.color_of(step.at))
  picture.point_at(step.at)
  tab.pointer_down()
  expect is_drawn == text_of(tab, ".forecast").ends_with("one person’s path.")
}

test "in a window of any shape, no footstep is drawn that the light can't be put on" {
  set_time_limit(3m)
  window = each((1500, 500), (900, 1400))
  var out_of_reach = 0
  for hour in 0..=4 {
    tab = open_at(hour, window: window)
    night = night_at(hour)
    picture = picture_at(tab, hour)
    steps = scene_of(night, none, world.roads).footsteps.filter(step => {
      (x, y) = picture.pixel_of(step.at)
      picture.has_pixel(x, y) and not step.is_lit_by(night.height().light_on(step.at))
    })

    out_of_reach += steps.size
    for i in 0..steps.size by 7 { expect not is_footstep(picture.color_of(steps[i].at)) }

    tab.close()
  }

  expect out_of_reach > 0
}

test "the keyboard can light Joss's way home at three o'clock, as a mouse can" {
  tab = open_at(6, held: [:bell])
  for spot in spots_at(:streets) {
    tab.click(spot.name)
    expect not text_of(tab, ".forecast").contains("Joss")
  }

  tab.click("the fell")
  for key in ["down", "down", "right"] { tab.press_in(css("#sky"), key) }
  expect text_of(tab, ".forecast").contains("Joss’s")
}

test "at every height, the arrow keys move the light every way, and can't step over a footstep" {
  set_time_limit(3m)
  (hour, (across, down, sign)) = (each(0..=4), each(("right", "down", 1), ("left", "up", -1)))
  (tab, height) = (open_at(hour), Height.all[hour])
  start = spots_at(height)[0]
  tab.click(start.name)
  for key in [across, down] { tab.press_in(css("#sky"), key) }
  tab.click(css("#onward"))

  saved = json.decode<Bookmark>(tab.stored(:local, "bookmark") else "")
  moved = saved.aims[hour] else panic("the clouds were parted")
  expect 0 < sign * (moved.x - start.at.x) <= height.light_radius
  expect 0 < sign * (moved.y - start.at.y) <= height.light_radius
}
