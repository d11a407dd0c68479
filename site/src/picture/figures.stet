// People, when they're near enough to have a shape. Each is painted about their feet.
import browser
import ./brush { Pen, box, disc, line, oval, shape }

const skin = "#f0c7a0"
const boots = "#2b2433"

// A stranger, or anyone at all once their face has been lost. `stride` swings from -1 to 1.
pub fn anyone(pen: Pen, color: Str, stride: F64) {
  line(pen, color, 3.4, [-2.0 - 5.0 * stride, 0, 0, -16, 2.0 + 5.0 * stride, 0])
  shape(pen, color, [-7.5, -11, -4.5, -30, 4.5, -30, 7.5, -11])
  disc(pen, color, 0, -36, 5.4)
}
