import test_tabs { TestColor, css }
import ../country/places { Place }
import ../rules/ground { point }
import ./helpers {
  camera_of, colors_in, has_ring, is_place_ink, is_rose, open_picture, ring_radius, windows,
}

with test_tabs

const changed = TestColor { r: 143, g: 227, b: 255, a: 255 }

test "Joss shows inside his ring at the chapel gate, over Martha and clear of the chapel's name" {
  set_time_limit(2m)
  tab = open_picture(2, [point(-58, 92)], [:bell], each(windows))
  (camera, gate) = (camera_of(tab, 2), Place.chapel_gate.at())
  (x, y) = (camera.left_of(gate), camera.top_of(gate))
  expect tab.color_at(css("#sky"), x, y) == changed and has_ring(tab, camera, gate)
  expect not colors_in(tab, x, y, 14, 14).any(is_place_ink)
  expect colors_in(tab, x, y - ring_radius(camera) - 10.0, 20, 4).any(is_rose)
}

test "at midnight, Joss's name isn't printed across the fell's" {
  set_time_limit(2m)
  tab = open_picture(3, [], [:bell, :jar, :ticket], each(windows))
  (camera, fell) = (camera_of(tab, 3), Place.fell.at())
  (x, y) = (camera.left_of(fell), camera.top_of(fell))
  name = colors_in(tab, x, y - ring_radius(camera) - 10.0, 24, 10)
  expect name.any(is_rose) and not name.any(is_place_ink)
  expect not colors_in(tab, x, y, 12, 12).any(is_place_ink)
}
