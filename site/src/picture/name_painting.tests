import test_tabs { TestColor, css }
import ../country/people { world }
import ../country/places { Place, chapel }
import ../rules/ground { point }
import ../testing/aims { night_at }
import ../testing/page { open_at }
import ../testing/pixels { changed, is_rose, mark_color, picture_at, pixel_windows }
import ../testing/wishers { wishers }

with test_tabs

// The pale blue in which places are named. People are gold, or a blue with far less red in it.
fn is_place_ink(color: TestColor) -> Bool {
  150 < color.r < color.g < color.b and color.g < color.r + 20
}

test "Joss shows inside his ring at the chapel gate, over Martha and clear of the chapel's name" {
  set_time_limit(2m)
  tab = open_at(2, aims: [point(-58, 92)], held: [:bell], window: each(pixel_windows))
  (picture, gate) = (picture_at(tab, 2), Place.chapel_gate.at())
  (x, y) = picture.pixel_of(gate)
  expect picture.color_at(x, y) == changed and picture.has_ring(gate)
  expect not picture.colors_in(x, y, 14, 14).any(is_place_ink)
  expect picture.colors_in(x, y - picture.ring_radius() - 10.0, 20, 4).any(is_rose)
  (chapel_x, chapel_y) = picture.pixel_of(chapel)
  expect picture.colors_in(chapel_x, chapel_y + 16.0, 80, 56).any(is_place_ink)
}

test "at midnight, Joss's name isn't printed across the fell's" {
  set_time_limit(2m)
  tab = open_at(3, held: [:bell, :jar, :ticket], window: each(pixel_windows))
  (picture, fell) = (picture_at(tab, 3), Place.fell.at())
  (x, y) = picture.pixel_of(fell)
  name = picture.colors_in(x, y - picture.ring_radius() - 10.0, 24, 10)
  expect name.any(is_rose) and not name.any(is_place_ink)
  expect not picture.colors_in(x, y, 12, 12).any(is_place_ink)
}

test "Ida's and Martha's names are beside their pointers, and out from under the dial" {
  set_time_limit(2m)
  (hour, window) = (each(6, 7), each(pixel_windows))
  tab = open_at(hour, held: [:ticket, :watch], window: window)
  (picture, dial) = (picture_at(tab, hour), tab.bounding_box(css(".dial")))
  for place in [Place.carriage, :harle_farm] {
    // This is a strip across the name, wherever it has gone, and it misses the arrow.
    (x, y) = picture.edge_toward(place.at(), 10.0)
    var rows = List<F64>()
    for down in -40..=40 by 4 {
      if picture.colors_in(x - 24.0, y + F64(down), 16, 0).any(is_rose) { rows.push(y + F64(down)) }
    }

    expect rows.size > 0
    expect x - 16.0 < dial.x or rows.all(row => row > dial.y + dial.height)
  }
}

test "in a window where the names can't keep off the people, the people are drawn over them" {
  set_time_limit(2m)
  tab = open_at(4, window: (260, 330))
  picture = picture_at(tab, 4)
  lives = night_at(4).lives
  out = lives.filter(it => not world.roads.steps[it.now.place].is_indoors)
  spots = out.map(it => world.roads.at(it.now.place))
  colors = out.map(it => mark_color(it.person.id, 4, wishers([])))
  for i, at in spots {
    (x, y) = picture.pixel_of(at)
    is_faded = (x - picture.width / 2.0).abs() > 0.9 * picture.sight()

    // A star reaches further than a dot.
    is_on_top = spots[i + 1..].all(other => F64(other.distance(at)) * picture.scale > 7.0)
    if is_on_top and not is_faded { expect picture.color_at(x, y) == colors[i] }
  }
}
