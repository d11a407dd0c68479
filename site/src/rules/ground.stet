// Points on the ground, and the patch of it that a gap in the clouds lights.
import json { Json }

// A door is about 40 units tall. North is up, so y grows toward the south.
pub data Point { x: Int, y: Int }
pub Point is Json

pub fn point(x: Int, y: Int) -> Point { Point { x, y } }

pub fn Point.moved(self, east: Int, south: Int) -> Point { point(@x + east, @y + south) }

// Distances are compared by their squares, which are exact.
pub fn Point.squared_distance(self, other: Point) -> Int {
  (@x - other.x) * (@x - other.x) + (@y - other.y) * (@y - other.y)
}

pub fn Point.distance(self, other: Point) -> Int {
  F64(@squared_distance(other)).sqrt().round().to_int() else panic("a distance is finite")
}

// The point that is `part` parts in `whole` of the way to another.
pub fn Point.toward(self, other: Point, part: Int, whole: Int) -> Point {
  @moved((other.x - @x) * part / whole, (other.y - @y) * part / whole)
}

pub data Light { center: Point, radius: Int }

pub spec fn Light.covers(self, spot: Point) -> Bool {
  (east, south) = (spot.x - @center.x, spot.y - @center.y)
  east * east + south * south <= @radius * @radius
}

pub fn Light.falls_on(self, spot: Point) -> Bool {
  claim result == @covers(spot)

  @center.squared_distance(spot) <= @radius * @radius
}

test "the light includes its rim, and nothing past it" {
  light = Light { center: point(10, -10), radius: 5 }
  expect light.falls_on(point(13, -6)) and light.falls_on(point(5, -10))
  expect not light.falls_on(point(14, -6)) and not light.falls_on(point(10, -16))
}
