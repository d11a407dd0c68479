import test_tabs { css }
import ../country/people { world }
import ../country/places { Place, chapel }
import ../rules/ground { point }
import ../testing/aims { night_at }
import ../testing/page { open_at }
import ../testing/wishers { wishers }
import ./helpers {
  camera_of, changed, color_of, colors_in, edge_toward, has_ring, is_place_ink, is_rose,
  ring_radius, roomy_windows,
}

with test_tabs

test "Joss shows inside his ring at the chapel gate, over Martha and clear of the chapel's name" {
  set_time_limit(2m)
  tab = open_at(2, aims: [point(-58, 92)], held: [:bell], window: each(roomy_windows))
  (camera, gate) = (camera_of(tab, 2), Place.chapel_gate.at())
  (x, y) = (camera.left_of(gate), camera.top_of(gate))
  expect tab.color_at(css("#sky"), x, y) == changed and has_ring(tab, camera, gate)
  expect not colors_in(tab, x, y, 14, 14).any(is_place_ink)
  expect colors_in(tab, x, y - ring_radius(camera) - 10.0, 20, 4).any(is_rose)
  expect colors_in(tab, camera.left_of(chapel), camera.top_of(chapel) + 16.0, 80, 56)
    .any(is_place_ink)
}

test "at midnight, Joss's name isn't printed across the fell's" {
  set_time_limit(2m)
  tab = open_at(3, held: [:bell, :jar, :ticket], window: each(roomy_windows))
  (camera, fell) = (camera_of(tab, 3), Place.fell.at())
  (x, y) = (camera.left_of(fell), camera.top_of(fell))
  name = colors_in(tab, x, y - ring_radius(camera) - 10.0, 24, 10)
  expect name.any(is_rose) and not name.any(is_place_ink)
  expect not colors_in(tab, x, y, 12, 12).any(is_place_ink)
}

test "Ida's and Martha's names are beside their pointers, and out from under the dial" {
  set_time_limit(2m)
  (hour, window) = (each(6, 7), each(roomy_windows))
  tab = open_at(hour, held: [:ticket, :watch], window: window)
  (camera, dial) = (camera_of(tab, hour), tab.bounding_box(css(".dial")))
  for place in [Place.carriage, :harle_farm] {
    // This is a strip across the name, wherever it has gone, and it misses the arrow.
    (x, y) = edge_toward(camera, place.at(), 10.0)
    var rows = List<F64>()
    for down in -40..=40 by 4 {
      if colors_in(tab, x - 24.0, y + F64(down), 16, 0).any(is_rose) { rows.push(y + F64(down)) }
    }

    expect rows.size > 0
    expect x - 16.0 < dial.x or rows.all(row => row > dial.y + dial.height)
  }
}

test "in a window where the names can't keep off the people, the people are drawn over them" {
  set_time_limit(2m)
  tab = open_at(4, window: (260, 330))
  camera = camera_of(tab, 4)
  lives = night_at(4).lives
  out = lives.filter(it => not world.roads.steps[it.now.place].is_indoors)
  spots = out.map(it => world.roads.at(it.now.place))
  colors = out.map(it => color_of(it.person.id, 4, wishers([])))
  for i, at in spots {
    (x, y) = (camera.left_of(at), camera.top_of(at))
    is_faded = (x - camera.width / 2.0).abs() > 0.9 * camera.sight()

    // A star reaches further than a dot.
    is_on_top = spots[i + 1..].all(other => F64(other.distance(at)) * camera.scale > 7.0)
    if is_on_top and not is_faded { expect tab.color_at(css("#sky"), x, y) == colors[i] }
  }
}
