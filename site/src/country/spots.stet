// The places that the moon can name from each height, and offer her light to.
import ../rules/ground { Light, Point, point }
import ../rules/hours { Height }
import ./atlas { atlas }
import ./people { surname }
import ./places { Place, Valley }

pub data Spot { key name: Text, at: Point }

fn spot(name: Str, at: Point) -> Spot { Spot { name, at } }

pub fn spots_at(height: Height) -> List<Spot> {
  home = Valley.withydale
  valleys = Valley.all.map(valley => spot(valley.title, valley.green()))
  match height {
    :people => [
      spot("the doorstep", Place.doorstep.at().moved(0, 10)),
      spot("the gate", point(-58, 92)),
      spot("the water butt", Place.water_butt.at().moved(10, -8)),
      spot("the chimney", point(80, -160)),
    ]
    :households => atlas.houses
        .filter(house => house.address.street == 0)
        .map(house => spot("the {surname(house.address.house)}s’", house.at.moved(0, 10)))
      + [spot("the pump", Place.pump.at().moved(-20, 0)), spot("the lane top", Place.lane_top.at())]
    :streets => atlas.streets
        .filter(street => street.valley == home)
        .map(street => spot(street.name, street.middle()))
      + [
        spot("the fell", Place.fell.at().moved(0, 50)),
        spot("the knoll", Place.knoll.at()),
        spot("the orchard", Place.hives.at().moved(50, -50)),
        spot("the chapel", places.chapel.moved(0, 80)),
        spot("the mere", home.mere()),
        spot("the hay meadow", home.meadow().moved(100, 100)),
      ]
    :valleys => valleys[..3] + [
      spot("the fell", Place.fell.at().moved(200, -350)),
      spot("the pass", Place.pass.at()),
      spot("the halt", Place.platform.at()),
    ]
    :country => valleys + [spot("the sea", point(8800, 7800))]
  }
}

// Where a light is, as in "on the mere" or "north of the mere".
pub fn whereabouts(light: Light, height: Height) -> Text {
  nearest = spots_at(height).min_by(it => it.at.squared_distance(light.center))
    else panic("every height has spots")
  if light.falls_on(nearest.at) { return "on {nearest.name}" }

  (east, south) = (light.center.x - nearest.at.x, light.center.y - nearest.at.y)
  way = if east.abs() > south.abs() {
    if east > 0 { "east" } else { "west" }
  } else {
    if south > 0 { "south" } else { "north" }
  }

  "{way} of {nearest.name}"
}

test "every spot is in sight, and light that's aimed at it is said to be on it" (height: Height) {
  for it in spots_at(height) {
    light = height.light_on(it.at)
    expect light.center == it.at and whereabouts(light, height) == "on {it.name}"
  }
}

test "light that misses every spot is placed by the nearest" {
  mere = Valley.withydale.mere()
  expect whereabouts(Light { center: mere.moved(0, 90), radius: 50 }, :streets)
    == "south of the mere"
  expect whereabouts(Light { center: mere.moved(-90, 0), radius: 50 }, :streets)
    == "west of the mere"
  expect whereabouts(Light { center: mere.moved(0, -90), radius: 50 }, :streets)
    == "north of the mere"
}
