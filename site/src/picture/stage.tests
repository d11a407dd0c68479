import json
import test_tabs { BrowserTab, TestColor, css, wait }
import ../country/people { world }
import ../country/spots { spots_at }
import ../rules/bookmark { Bookmark }
import ../rules/ground { point }
import ../rules/held { Detail }
import ../rules/hours { Height }
import ../testing/aims { night_at }
import ../testing/page { open_at, open_night, pass_hour, shine, text_of }
import ./helpers { pixel_of }

with test_tabs

test "the picture draws back from the house as the moon rises" {
  tab = open_night()
  wait(2s)
  before = tab.color_at(css("#land"), 300.0, 300.0)
  pass_hour(tab)
  wait(4s)
  expect tab.color_at(css("#land"), 300.0, 300.0) != before
}

test "the light is dragged over the picture, and clears the dark only where it is" {
  tab = open_night()
  (gate_x, gate_y) = pixel_of(tab, -58, 92)
  (butt_x, butt_y) = pixel_of(tab, 118, 16)
  tab.point_at(css("#sky"), gate_x, gate_y)
  tab.pointer_down()
  expect text_of(tab, ".forecast").contains("on the gate")
  tab.point_at(css("#sky"), butt_x, butt_y)
  tab.pointer_up()
  tab.point_at(css("#sky"), gate_x, gate_y)
  wait(3s)
  expect text_of(tab, ".forecast").contains("on the water butt")
  expect tab.color_at(css("#sky"), butt_x + 25.0, butt_y).a < 110
  expect tab.color_at(css("#sky"), gate_x + 25.0, gate_y).a > 150

  // The light's radius is 26, so the ground is dark again 30 units from its middle.
  (near_x, near_y) = pixel_of(tab, 118, 16 + 21)
  (far_x, far_y) = pixel_of(tab, 118, 16 + 30)
  expect tab.color_at(css("#sky"), near_x, near_y).a < 110
  expect tab.color_at(css("#sky"), far_x, far_y).a > 150
}

test "the footsteps in the light are drawn white, and those outside it aren't" {
  tab = open_night()
  (x, y) = pixel_of(tab, 108, 24)
  wait(3s)
  expect tab.color_at(css("#sky"), x, y).b < 200
  tab.click("the water butt")
  wait(3s)
  expect tab.color_at(css("#sky"), x, y) == TestColor { r: 255, g: 255, b: 255, a: 255 }
  tab.click("the gate")
  wait(3s)
  expect tab.color_at(css("#sky"), x, y).b < 200
}

test "the Tolleys can be seen in their kitchen only while the moon is low" {
  tab = open_night()
  (x, y) = pixel_of(tab, 26, -20)
  wait(2s)

  // This is the green of Ida's dress.
  expect tab.color_at(css("#sky"), x, y) == TestColor { r: 63, g: 125, b: 107, a: 255 }
  pass_hour(tab)
  wait(4s)
  expect tab.color_at(css("#sky"), x, y).a < 255
}

// Where a point on the ground is drawn at eleven o'clock, when 4,600 units fit the picture.
fn pixel_at_eleven(tab: BrowserTab, x: Int, y: Int) -> (F64, F64) {
  box = tab.bounding_box(css("#sky"))
  scale = min(box.width, box.height) / 4600.0
  (box.width / 2.0 + F64(x - 850) * scale, box.height / 2.0 + F64(y + 50) * scale)
}

fn color_at_eleven(tab: BrowserTab, x: Int, y: Int) -> (Int, Int, Int) {
  (left, top) = pixel_at_eleven(tab, x, y)
  color = tab.color_at(css("#sky"), left, top)
  (color.r, color.g, color.b)
}

// Whether any pixel on a line to the left of this point is the rose of a held detail's ring.
fn is_ringed(tab: BrowserTab, x: Int, y: Int) -> Bool {
  List
    .filled_by(20, i => color_at_eleven(tab, x - 50 - 4 * i, y))
    .any(((r, g, b)) => r > 190 and g + 8 < b < r)
}

test "people are drawn where they are, blue if they have turned, and ringed only if held" {
  set_time_limit(2m)
  tab = open_night()
  tab.click("a jam jar")
  shine(tab, ["the water butt", "nowhere"])
  wait(4s)

  // Joss is at the fold, as he meant to be. Kit caught the moon, and has taken it to the oak.
  expect color_at_eleven(tab, 180, -1080) == (255, 217, 143) and not is_ringed(tab, 180, -1080)
  expect color_at_eleven(tab, 1090, 400) == (143, 227, 255) and is_ringed(tab, 1090, 400)

  // In the dark, he would have been at the foot of the knoll.
  expect color_at_eleven(tab, -820, 330) != (255, 217, 143)
}

test "with reduced motion the picture holds still, and arrives at once" {
  tab = open_night()
  tab.set_reduced_motion(true)
  shine(tab, ["nowhere", "nowhere"])
  wait(1s)
  expect color_at_eleven(tab, 180, -1080) == (255, 217, 143)
  clouds = List.filled_by(5, i => color_at_eleven(tab, 400 * i, -2000))
  wait(15s)
  expect List.filled_by(5, i => color_at_eleven(tab, 400 * i, -2000)) == clouds
}

fn color_in_kitchen(tab: BrowserTab, x: Int, y: Int) -> (Int, Int, Int) {
  (left, top) = pixel_of(tab, x, y)
  color = tab.color_at(css("#sky"), left, top)
  (color.r, color.g, color.b)
}

test "the kitchen at moonset shows who and what came home" {
  wool = (243, 238, 226)
  dress = (63, 125, 107)
  dark = open_at(8)
  expect color_in_kitchen(dark, -117, 106) == wool and color_in_kitchen(dark, -55, -10) != wool
  expect color_in_kitchen(dark, 26, -20) != dress
  dark.close()

  // Joss is shown the hoofprints, and Ida her mended strap.
  lit = open_at(8, aims: [point(-58, 92), none, point(2700, 480)])
  expect color_in_kitchen(lit, -117, 106) != wool and color_in_kitchen(lit, -55, -10) == wool
  expect color_in_kitchen(lit, 26, -20) == dress
}

test "the Tolleys' window goes dark when they have all gone out" {
  expect color_at_eleven(open_at(2), -18, -30).0 > 200

  // Three o'clock is seen from the same height as eleven.
  expect color_at_eleven(open_at(6), -18, -30).0 < 120
}

test "a path is picked out in rose only if it belongs to a held detail" {
  // Nan's way to the orchard passes the foot of the lane.
  for (detail, is_hers) in [(Detail.ribbon, true), (Detail.ticket, false)] {
    tab = open_at(2, held: [detail])
    expect is_rose(color_at_eleven(tab, -14, 560)) == is_hers
    tab.close()
  }
}

// Footsteps are gold and the ground is blue, so neither has both more red and more blue than green.
fn is_rose(color: (Int, Int, Int)) -> Bool { color.0 > color.1 + 30 and color.2 > color.1 }

// The color that is `left` pixels to the left of a point on the ground, from any height.
fn color_from(tab: BrowserTab, height: Height, x: Int, y: Int, left: F64 = 0.0) -> TestColor {
  box = tab.bounding_box(css("#sky"))
  scale = min(box.width, box.height) / F64(2 * height.sight)
  across = box.width / 2.0 + F64(x - height.middle_x) * scale
  tab.color_at(css("#sky"), across - left, box.height / 2.0 + F64(y - height.middle_y) * scale)
}

test "from every height above the kitchen, the light is drawn as wide as it falls" {
  set_time_limit(2m)
  for (hour, place, x, y, radius) in [
    (1, "the lane top", 215, -520, 120),
    (2, "the mere", 700, 1800, 480),
    (3, "the pass", 4000, 620, 1400),
    (4, "Owlcombe", -3900, -3700, 2800),
  ] {
    (tab, height) = (open_at(hour), Height.all[hour])
    tab.click(place)
    wait(3s)
    expect color_from(tab, height, x + radius * 80 / 100, y).a < 110
    expect color_from(tab, height, x + radius * 115 / 100, y).a > 150
    tab.close()
  }
}

test "the kitchen has its roof on until the moon has set" {
  for (hour, height) in [(1, Height.households), (7, :households), (8, :people)] {
    tab = open_at(hour)
    expect (color_from(tab, height, 26, -12).a == 255) == (hour == 8)
    tab.close()
  }
}

test "from the top of the night, only whoever is held is ringed" {
  // At one o'clock, Joss is at the tarn.
  for (detail, is_his) in [(Detail.bell, true), (Detail.ribbon, false)] {
    tab = open_at(4, held: [detail])
    line = List.filled_by(6, i => color_from(tab, :country, 620, -2720, left: F64(6 + i)))
    expect line.any(it => is_rose((it.r, it.g, it.b))) == is_his
    tab.close()
  }
}

test "while the hour goes by, whoever is lit is seen to take their new way" {
  tab = open_at(2)
  tab.set_reduced_motion(true)
  tab.click("the fell")
  tab.click(css("#onward"))
  wait(3s)

  // Joss has gone to the thorn tree, and not to the fell.
  expect text_of(tab, "h2") == "Eleven o’clock"
  expect color_at_eleven(tab, -620, -1850) == (143, 227, 255)
}

// Footsteps are gold, and nothing else out of doors has much red in it.
fn is_footstep(color: TestColor) -> Bool { color.r > 130 }

test "a wide window doesn't show a part of Joss's path that a touch can't light" {
  tab = open_night()
  tab.resize(1920, 1080)
  wait(2s)

  // This is where he goes up the back lane, to the east of the garden.
  path = world.moonrise.lives[0].path(0, world.roads)
  step = path.first_where(it => it.at.x > 186 and it.at.y < 40) else panic("he passes the house")
  (x, y) = pixel_of(tab, step.at.x, step.at.y)
  is_drawn = is_footstep(tab.color_at(css("#sky"), x, y))
  tab.point_at(css("#sky"), x, y)
  tab.pointer_down()
  expect is_drawn == text_of(tab, ".forecast").ends_with("one person’s path.")
}

test "in a window of any shape, no footstep is drawn that the light can't be put on" {
  set_time_limit(3m)
  (width, height) = each((1500, 500), (900, 1400))
  var out_of_reach = 0
  for hour in 0..=4 {
    tab = open_at(hour)
    tab.resize(width, height)
    wait(2s)
    night = night_at(hour)
    box = tab.bounding_box(css("#sky"))
    camera = Camera(F64(hour), box.width, box.height)
    steps = scene_of(night, none, world.roads).footsteps.filter(step => {
      camera.shows(step.at, 0) and not step.is_lit_by(night.height().light_on(step.at))
    })

    out_of_reach += steps.size
    for i in 0..steps.size by 7 {
      at = steps[i].at
      expect not is_footstep(tab.color_at(css("#sky"), camera.left_of(at), camera.top_of(at)))
    }

    tab.close()
  }

  expect out_of_reach > 0
}

test "the keyboard can light Joss's way home at three o'clock, as a mouse can" {
  tab = open_at(6, held: [:bell])
  for spot in spots_at(:streets) {
    tab.click(spot.name)
    expect not text_of(tab, ".forecast").contains("Joss")
  }

  tab.click("the fell")
  for key in ["down", "down", "right"] { tab.press_in(css("#sky"), key) }
  expect text_of(tab, ".forecast").contains("Joss’s")
}

test "at every height, the arrow keys move the light every way, and can't step over a footstep" {
  set_time_limit(3m)
  (hour, (across, down, sign)) = (each(0..=4), each(("right", "down", 1), ("left", "up", -1)))
  (tab, height) = (open_at(hour), Height.all[hour])
  start = spots_at(height)[0]
  tab.click(start.name)
  for key in [across, down] { tab.press_in(css("#sky"), key) }
  tab.click(css("#onward"))

  saved = json.decode<Bookmark>(tab.stored(:local, "bookmark") else "")
  moved = saved.aims[hour] else panic("the clouds were parted")
  expect 0 < sign * (moved.x - start.at.x) <= height.light_radius
  expect 0 < sign * (moved.y - start.at.y) <= height.light_radius
}
