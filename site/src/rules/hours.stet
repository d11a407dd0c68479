// The nine hours of the night, and how much the moon can see and light in each.
import ./ground { Light, Point, point }

// Hour 0 is moonrise, at nine in the evening, and hour 8 is moonset, at five in the morning.
//
// Where a claim or a spec function writes 8 for `moonset`, or 3 for `most_held`, that's on purpose.
// It has the story's own number, so a slip in either constant breaks a proof.
pub const moonset = 8
pub type Hour = Int where 0 <= it <= moonset

// A height is named for the smallest thing that the moon can tell apart from there. She sees the
// ground for `sight` units around a middle point, and the higher she is, the wider her light falls.
pub table Height | middle_x: Int | middle_y: Int | sight: Int | light_radius: Int {
  people         | 0             | -40           | 160        | 26
  households     | 0             | 0             | 620        | 120
  streets        | 850           | -50           | 2300       | 480
  valleys        | 3300          | -900          | 5400       | 1400
  country        | 2200          | 600           | 9200       | 2800
}

pub table height_at(hour: Hour) -> Height {
  0 or 8 => :people
  1 or 7 => :households
  2 or 6 => :streets
  3 or 5 => :valleys
  else   => :country
}

// The moon sees more each hour until one o'clock, and comes down the way that she went up.
claim every hour in 0..4 { height_at(hour).sight < height_at(hour + 1).sight }
claim every hour in 0..=moonset { height_at(hour) == height_at(moonset - hour) }

// Her light widens as she climbs, but is never a third as wide as what she sees, so she must
// choose.
claim every hour in 0..4 {
  height_at(hour).light_radius < height_at(hour + 1).light_radius
}

claim every height: Height { 0 < 3 * height.light_radius < height.sight }

pub fn Height.middle(self) -> Point { point(@middle_x, @middle_y) }

// From midnight to two the moon is too high to hear what anybody went out for.
pub fn Height.can_hear_errands(self) -> Bool { self is not :valleys | :country }

// The light that falls if the clouds part over `aim`, or as near to it as the moon can see.
pub fn Height.light_on(self, aim: Point) -> Light {
  claim result.radius == @light_radius
  claim (result.center.x - @middle_x).abs() <= @sight
  claim (result.center.y - @middle_y).abs() <= @sight
  claim if (aim.x - @middle_x).abs() <= @sight and (aim.y - @middle_y).abs() <= @sight {
    result.center == aim
  }

  x = aim.x.clamp(@middle_x - @sight, @middle_x + @sight)
  y = aim.y.clamp(@middle_y - @sight, @middle_y + @sight)
  Light { center: point(x, y), radius: @light_radius }
}

expect Height.people.light_on(point(9000, 0)) == Light { center: point(160, 0), radius: 26 }
expect Height.streets.light_on(point(-9000, 9000)).center == point(-1450, 2250)

// Saved nights are played again by these sizes, so changing one changes what a reader has been
// told.
expect Height.all.map(it => it.light_on(point(0, 0)).radius) == [26, 120, 480, 1400, 2800]
