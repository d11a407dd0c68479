import test_tabs { wait }
import ../country/places { Place }
import ../rules/ground { Point, point }
import ./helpers { camera_of, has_pointer, has_ring, open_picture, windows }

const gate_at_nine: List<Point?> = [point(-58, 92)]

test "Joss has a pointer once he has gone to the bridge, for as long as the bell is held"
    with test_tabs {
  tab = open_picture(1, gate_at_nine, [:bell], each(windows))
  (camera, bridge) = (camera_of(tab, 1), Place.bridge.at())
  expect has_pointer(tab, camera, bridge) and not has_ring(tab, camera, bridge)

  tab.click("a sheep’s bell")
  wait(2s)
  expect not has_pointer(tab, camera, bridge)
}

test "with only the jar held, Kit is ringed at the water butt, and nobody has a pointer"
    with test_tabs {
  tab = open_picture(1, gate_at_nine, [:jar], each(windows))
  (camera, bridge, butt) = (camera_of(tab, 1), Place.bridge.at(), Place.water_butt.at())
  expect has_ring(tab, camera, butt)
  expect not has_pointer(tab, camera, butt) and not has_pointer(tab, camera, bridge)
}

test "Ida and Martha are ringed at two, pointed at from three, and gone at moonset" with test_tabs {
  set_time_limit(2m)
  window = each(windows)
  for hour in 5..=8 {
    tab = open_picture(hour, [], [:ticket, :watch], window)
    camera = camera_of(tab, hour)
    places = if hour == 5 {
      [Place.platform, :harle_farm_gate]
    } else {
      [Place.carriage, :harle_farm]
    }

    for place in places {
      expect has_ring(tab, camera, place.at()) == (hour == 5)
      expect has_pointer(tab, camera, place.at()) == (hour is 6 | 7)
    }

    tab.close()
  }
}
