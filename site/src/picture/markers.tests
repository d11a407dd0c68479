import test_tabs { BrowserTab, TestColor, css, wait }
import ../country/people { world }
import ../country/places { Place }
import ../rules/ground { Point, point }
import ../rules/hours { Height, Hour, height_at }
import ../rules/night { Night }
import ../testing/aims { aim_named, night_at }
import ../testing/page { open_at, open_night, shine, text_of }
import ../testing/pixels { Picture, changed, picture_at, pixel_windows, rgb, unchanged }
import ./camera { altitude_of }
import ./scene { scene_of }

const gate_at_nine: List<Point?> = [point(-58, 92)]

test "Joss has a pointer once he has gone to the bridge, for as long as the bell is held"
    with test_tabs {
  tab = open_at(1, aims: gate_at_nine, held: [:bell], window: each(pixel_windows))
  (picture, bridge) = (picture_at(tab, 1), Place.bridge.at())
  expect picture.has_pointer(bridge) and not picture.has_ring(bridge)

  tab.click("a sheep’s bell")
  wait(2s)
  expect not picture.has_pointer(bridge)
}

test "with only the jar held, Kit is ringed at the water butt, and nobody has a pointer"
    with test_tabs {
  tab = open_at(1, aims: gate_at_nine, held: [:jar], window: each(pixel_windows))
  (picture, bridge, butt) = (picture_at(tab, 1), Place.bridge.at(), Place.water_butt.at())
  expect picture.has_ring(butt)
  expect not picture.has_pointer(butt) and not picture.has_pointer(bridge)
}

test "Ida and Martha are ringed at two, pointed at from three, and gone at moonset" with test_tabs {
  set_time_limit(2m)
  window = each(pixel_windows)
  for hour in 5..=8 {
    tab = open_at(hour, held: [:ticket, :watch], window: window)
    picture = picture_at(tab, hour)
    places = if hour == 5 {
      [Place.platform, :harle_farm_gate]
    } else {
      [Place.carriage, :harle_farm]
    }

    for place in places {
      expect picture.has_ring(place.at()) == (hour == 5)
      expect picture.has_pointer(place.at()) == (hour is 6 | 7)
    }

    tab.close()
  }
}

fn is_in_sight(spot: Point, height: Height) -> Bool {
  (spot.x - height.middle_x).abs() <= height.sight
    and (spot.y - height.middle_y).abs() <= height.sight
}

// Checks the picture of an hour against where the seven are in `night`.
fn expect_marked(tab: BrowserTab, hour: Hour, night: Night, held: [Detail]) {
  picture = picture_at(tab, hour)
  places = Detail.all.map(it => world.roads.at(night.lives[it.owner].now.place))
  for detail in Detail.all {
    (at, is_held) = (places[detail.owner], held.has(detail))
    is_seen = is_in_sight(at, height_at(hour))
    is_in_company =
      not is_held and held.any(it => F64(places[it.owner].distance(at)) * picture.scale < 4.0)
    if is_in_company { continue }
    expect picture.has_ring(at) == (is_held and is_seen)
    if not is_seen { expect picture.has_pointer(at) == is_held }
  }
}

test "from ten to four, whoever is held has a ring or else a pointer, and nobody else has"
    with test_tabs {
  set_time_limit(3m)
  window = each((1500, 500), (390, 800))
  held = each([Detail.bell, :ticket, :watch], [Detail.jar, :ribbon, :fiddle])
  tab = open_at(1, held: held, window: window)
  var night = night_at(1)

  // With reduced motion, the people are at the end of their walk while the hour goes by.
  tab.set_reduced_motion(true)
  for place in [
    "the Okes’", "the knoll", "the fell", "Merrow", "High Harle", "the mere", "the pump",
  ] {
    hour = night.hour()
    expect_marked(tab, hour, night, held)
    night.pass_hour(aim_named(hour, place), world.roads)
    tab.click(place)
    tab.click(css("#onward"))
    wait(2s)
    expect_marked(tab, hour, night, held)
    wait(4s)
  }
}

test "light that is put on a pointer doesn't reach the person that it points at" with test_tabs {
  tab = open_at(1, aims: gate_at_nine, held: [:bell])
  (x, y) = picture_at(tab, 1).edge_toward(Place.bridge.at(), 10.0)
  tab.point_at(css("#sky"), x, y)
  tab.pointer_down()
  tab.pointer_up()
  forecast = text_of(tab, ".forecast")
  expect forecast.starts_with("My light will fall") and not forecast.contains("Joss")
  tab.click("a sheep’s bell")
  expect text_of(tab, ".forecast") == forecast
}

test "Joss has his pointer from the moment that ten strikes, while the moon is still low"
    with test_tabs {
  tab = open_at(0, held: [:bell])
  tab.set_frame_rate(4)
  for choice in ["the gate", "Rise to ten o’clock"] { tab.click(choice) }
  wait(4300ms)

  // The middle of the picture is still near the kitchen's, which is 40 units to the north.
  expect text_of(tab, "h2") == "Ten o’clock"
  expect Picture { ..picture_at(tab, 1), y: -39.5 }.has_pointer(Place.bridge.at())
}

test "people are drawn where they are, blue if they have turned, and ringed only if held"
    with test_tabs {
  set_time_limit(2m)
  tab = open_night()
  tab.click("a jam jar")
  shine(tab, ["the water butt", "nowhere"])
  wait(4s)

  // Joss is at the fold, as he meant to be. Kit caught the moon, and has taken it to the oak.
  (picture, fold, oak) = (picture_at(tab, 2), point(180, -1080), point(1090, 400))
  expect picture.color_of(fold) == unchanged and not picture.has_ring(fold)
  expect picture.color_of(oak) == changed and picture.has_ring(oak)

  // In the dark, he would have been at the foot of the knoll.
  expect rgb(picture.color_of(point(-820, 330))) != rgb(unchanged)
}

test "from the top of the night, only whoever is held is ringed" with test_tabs {
  // At one o'clock, Joss is at the tarn.
  for (detail, is_his) in [(Detail.bell, true), (Detail.ribbon, false)] {
    tab = open_at(4, held: [detail])
    expect picture_at(tab, 4).has_ring(point(620, -2720)) == is_his
    tab.close()
  }
}

// A held person's path is a wash of rose, far fainter than a ring. Footsteps are gold and the
// ground is blue, so neither has both more red and more blue than green.
fn is_held_path(color: TestColor) -> Bool { color.r > color.g + 30 and color.b > color.g }

test "a path is picked out in rose only if it belongs to a held detail" with test_tabs {
  // Nan's way to the orchard passes the foot of the lane.
  for (detail, is_hers) in [(Detail.ribbon, true), (Detail.ticket, false)] {
    tab = open_at(2, held: [detail])
    expect is_held_path(picture_at(tab, 2).color_of(point(-14, 560))) == is_hers
    tab.close()
  }
}

test "at any moment of a walk or a climb, a pointer is at the edge and on the line to its person" (
  detail: Detail,
  is_lit: [Bool; 8],
  climbed: u8,
  walked: u8,
  is_wide: Bool,
) {
  (width, height) = if is_wide { (1300.0, 500.0) } else { (300.0, 420.0) }
  var night = copy world.moonrise
  for hour in 0..8 {
    path = night.lives[detail.owner].path(hour, world.roads)
    later = night.after([if is_lit[hour] { path[path.size / 2].at } else { none }], world.roads)
    (scene, progress) = (scene_of(night, later, world.roads), F64(walked) / 255.0)
    night = later
    if hour == 0 { continue }

    (from, to) = (altitude_of(height_at(hour - 1)), altitude_of(height_at(hour)))
    camera = Camera(from + (to - from) * F64(climbed) / 255.0, width, height)
    at = scene.walkers[detail.owner].position(progress)
    [it] = markers_of(camera, hour, scene, [detail], progress) else panic("one is held")
    (east, south) = (at.x - camera.x, at.y - camera.y)
    (across, down) = (it.x - width / 2.0, it.y - height / 2.0)
    edge = min(width, height) / 2.0
    expect (it.sign == :ring) == (max(east.abs(), south.abs()) * camera.scale <= edge)
    if it.sign is :pointer(bearing) {
      expect (max(across.abs(), down.abs()) + it.radius).is_near(edge, 0.001)
      for (x, y) in [(east, south), (across, down)] {
        expect (x / x.hypot(y)).is_near(bearing.cos(), 0.001)
        expect (y / x.hypot(y)).is_near(bearing.sin(), 0.001)
      }
    } else {
      expect across.is_near(east * camera.scale, 0.001)
      expect (down - south * camera.scale).abs() < 20.0 * camera.scale + 0.001
    }
  }
}
