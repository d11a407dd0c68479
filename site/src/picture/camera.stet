// How the ground is fitted to the canvas, at any point in the moon's climb.
import ../country/curves { rounded }
import ../rules/ground { Point, point }
import ../rules/hours { Height }

// `x` and `y` are the ground at the middle of the canvas, and `scale` is in pixels to a unit.
pub data Camera { x: F64, y: F64, scale: F64, width: F64, height: F64 }

pub fn ease(t: F64) -> F64 {
  part = t.clamp(0.0, 1.0)
  part * part * (3.0 - 2.0 * part)
}

pub fn mix(from: F64, to: F64, t: F64) -> F64 { from + (to - from) * t }

// An altitude counts heights from 0, so 1.5 is half way from the households to the streets.
pub fn altitude_of(height: Height) -> F64 { F64(Int(height)) }

pub fn Camera.new(altitude: F64, width: F64, height: F64) -> Camera {
  below = altitude.floor().to_int_clamped(0, Height.all.size - 2)
  (low, high) = (Height.all[below], Height.all[below + 1])

  // The view widens by the same factor in each instant, and slides as it widens.
  sight = F64(low.sight) * (F64(high.sight) / F64(low.sight)).pow(ease(altitude - F64(below)))
  slide = (sight - F64(low.sight)) / F64(high.sight - low.sight)
  Camera {
    x: mix(F64(low.middle_x), F64(high.middle_x), slide),
    y: mix(F64(low.middle_y), F64(high.middle_y), slide),
    scale: max(min(width, height), 1.0) / (2.0 * sight),
    width,
    height,
  }
}

// The moon sees a square, which reaches this many pixels from the middle of the canvas.
pub fn Camera.sight(self) -> F64 { min(@width, @height) / 2.0 }

pub fn Camera.left_of(self, spot: Point) -> F64 { (F64(spot.x) - @x) * @scale + @width / 2.0 }
pub fn Camera.top_of(self, spot: Point) -> F64 { (F64(spot.y) - @y) * @scale + @height / 2.0 }

pub fn Camera.ground_at(self, left: F64, top: F64) -> Point {
  point(rounded(@x + (left - @width / 2.0) / @scale), rounded(@y + (top - @height / 2.0) / @scale))
}

// Whether anything within `size` units of this spot could be on the canvas.
pub fn Camera.shows(self, spot: Point, size: Int) -> Bool {
  margin = F64(size) * @scale
  -margin < @left_of(spot) < @width + margin and -margin < @top_of(spot) < @height + margin
}

test "all that the moon can see fits the shorter side of the canvas" (height: Height) {
  camera = Camera(altitude_of(height), 1000.0, 600.0)
  expect camera.ground_at(500.0, 300.0) == height.middle()
  expect camera.ground_at(800.0, 0.0) == height.middle().moved(height.sight, -height.sight)
  expect camera.left_of(height.middle().moved(-height.sight, 0)).round() == 200.0
}
