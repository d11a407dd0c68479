// Lines that look as if feet or water made them.
import random { Rng }
import ../rules/ground { Point, point }

pub fn rounded(x: F64) -> Int { x.round().to_int() else panic("a coordinate is finite") }

// The point that lies `distance` away, at an angle that turns clockwise from the east.
pub fn beyond(from: Point, angle: F64, distance: Int) -> Point {
  from.moved(rounded(angle.cos() * F64(distance)), rounded(angle.sin() * F64(distance)))
}

pub fn bearing(from: Point, to: Point) -> F64 { F64(to.y - from.y).atan2(F64(to.x - from.x)) }

pub fn near(spot: Point, spread: Int, edit rng: Rng) -> Point {
  spot.moved(rng.below(2 * spread + 1) - spread, rng.below(2 * spread + 1) - spread)
}

// The same corners, with two more between each pair, a little off the straight line.
pub fn wander(corners: [Point], edit rng: Rng) -> List<Point> {
  var result: List<Point> = [corners[0]]
  for i in 1..corners.size {
    (from, to) = (corners[i - 1], corners[i])
    for third in 1..=2 {
      result.push(near(from.toward(to, third, 3), from.distance(to) / 11, edit rng))
    }

    result.push(to)
  }

  result
}

// Points about `stride` apart on a smooth line through every corner, from the first to the last.
pub fn smooth(corners: [Point], stride: Int) -> List<Point> {
  var result: List<Point> = [corners[0]]
  for i in 1..corners.size {
    (a, b) = (corners[max(i - 2, 0)], corners[i - 1])
    (c, d) = (corners[i], corners[min(i + 1, corners.size - 1)])
    count = max(1, b.distance(c).ceil_div(stride))
    for part in 1..=count {
      t = F64(part) / F64(count)
      result.push(point(spline(a.x, b.x, c.x, d.x, t), spline(a.y, b.y, c.y, d.y, t)))
    }
  }

  result
}

// A Catmull-Rom spline, which goes from b to c as t goes from 0 to 1.
fn spline(a: Int, b: Int, c: Int, d: Int, t: F64) -> Int {
  slope = F64(c - a)
  bend = F64(2 * a - 5 * b + 4 * c - d)
  twist = F64(3 * (b - c) + d - a)
  b + rounded(t * (slope + t * (bend + t * twist)) / 2.0)
}

expect smooth([point(0, 0), point(40, 0), point(40, 40)], 20)
  == [point(0, 0), point(20, -3), point(40, 0), point(43, 20), point(40, 40)]
