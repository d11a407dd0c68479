// People, when they're near enough to have a shape. Each is painted about their feet.
import browser
import ../rules/family { Tolley }
import ../rules/ground { point }
import ../rules/plan { Token }
import ./brush { Pen, at, box, disc, line, oval, shape }

const skin = "#f0c7a0"
const boots = "#2b2433"

// A stranger, or anyone at all once their face has been lost. `stride` swings from -1 to 1.
pub fn anyone(pen: Pen, color: Str, stride: F64) {
  line(pen, color, 3.4, [-2.0 - 5.0 * stride, 0, 0, -16, 2.0 + 5.0 * stride, 0])
  shape(pen, color, [-7.5, -11, -4.5, -30, 4.5, -30, 7.5, -11])
  disc(pen, color, 0, -36, 5.4)
}

// The Tolleys face to the right, and stand unless the tokens say otherwise.
pub fn tolley(pen: Pen, who: Tolley, stride: F64, tokens: [Token]) {
  match who {
    :joss => joss(pen, stride)
    :kit if tokens.has(:kit_at_table) => kit_at_table(pen)
    :kit => kit(pen, stride, tokens.has(:jar_over_egg_cups))
    :ida if tokens.has(:ida_in_chair) => ida_in_chair(pen)
    :ida => ida(pen, stride)
    :nan => nan(pen, stride, tokens.has(:jar_held_up))
  }
}

// What each of them has in hand at moonrise.
pub fn detail(pen: Pen, who: Tolley) {
  match who {
    :joss => shape(pen, "#e2b955", [7.4, -21, 8.6, -28, 11.4, -28, 12.6, -21])
    :kit => {
      box(pen, "rgb(190 225 245 / 0.9)", 7.5, -22, 5.5, 7.5)
      box(pen, "#d7b14e", 7.3, -23.2, 5.9, 1.4)
    }
    :ida => shape(pen, "#fff3c4", [6, -24.6, 11, -23, 10.2, -20.4, 5.2, -22])
    :nan => line(pen, "#17141f", 1.1, [9.5, -19, 11, -15, 9.4, -12, 11, -9])
  }
}

fn legs(pen: Pen, color: Str, height: F64, stride: F64) {
  for side in [-1.0, 1.0] {
    foot = side * (2.4 + 3.5 * stride)
    line(pen, color, 3.8, [1.8 * side, -height, foot, -2])
    oval(pen, boots, foot + 1.2, -1.2, 3.2, 1.7)
  }
}

fn face(pen: Pen, x: F64, y: F64) {
  disc(pen, skin, x, y, 5.2)
  disc(pen, skin, x + 5.0, y + 0.6, 1.2)
  disc(pen, boots, x + 2.6, y - 0.6, 0.7)
  disc(pen, "rgb(225 115 100 / 0.45)", x + 1.4, y + 1.9, 1.4)
}

fn arm(pen: Pen, color: Str, shoulder: F64) {
  line(pen, color, 3.4, [0, shoulder, 1.5, shoulder + 8.0, 8, shoulder + 8.0])
  disc(pen, skin, 9.5, shoulder + 8.0, 1.8)
}

fn raised_arm(pen: Pen, color: Str, shoulder: F64, x: F64, y: F64) {
  line(pen, color, 3.4, [0, shoulder, 0.7 * x, shoulder + 0.2 * (y - shoulder), x, y])
  disc(pen, skin, x, y - 1.0, 1.8)
}

fn joss(pen: Pen, stride: F64) {
  legs(pen, "#4a4452", 20, stride)
  shape(pen, "#7a5236", [-8, -16, -7, -37, -3, -41, 4, -41, 7, -37, 8, -16])
  arm(pen, "#64412b", -37)
  face(pen, 1, -46)
  shape(pen, "#5b3d2c", [-3.5, -46, -1, -43.5, 6, -43, 4.5, -39.5, -1, -40.5])
  oval(pen, "#4d5560", 0.5, -50.6, 6, 2.7)
  line(pen, "#4d5560", 1.5, [2, -49.2, 8.5, -49])
}

fn kit(pen: Pen, stride: F64, is_pouring: Bool) {
  legs(pen, "#51658a", 12, stride)
  shape(pen, "#c4493f", [-5.5, -10, -4.5, -24, 4.5, -24, 5.5, -10])
  if is_pouring { raised_arm(pen, "#a73a35", -22, 11, -25) } else { arm(pen, "#a73a35", -22) }
  kits_head(pen)
}

// He is on his stool, with his chin on the table.
fn kit_at_table(pen: Pen) {
  line(pen, "#553522", 1.8, [-3, 0, -2, -8, 6, -8, 7, 0])
  line(pen, "#51658a", 3.8, [1, -11, 10, -11, 10, -2])
  oval(pen, boots, 11.2, -1.2, 3.2, 1.7)
  shape(pen, "#c4493f", [-3, -10, -1, -18, 7, -25, 12, -19, 6, -10])
  line(pen, "#a73a35", 3.4, [6, -20, 5, -13])
  at(pen, point(13, 3), () => kits_head(pen))
}

fn kits_head(pen: Pen) {
  disc(pen, "#b9722f", -0.6, -30, 5.6)
  face(pen, 0.6, -28.4)
  shape(pen, "#b9722f", [-5, -29, -4, -37, -1.5, -35, 1, -37.5, 2.5, -35, 6, -34.5, 4, -31.5])
}

fn ida(pen: Pen, stride: F64) {
  legs(pen, skin, 10, stride)
  shape(pen, "#3f7d6b", [-8.5, -8, -4, -27, 4, -27, 8.5, -8])
  ida_from_the_waist(pen)
}

fn ida_in_chair(pen: Pen) {
  at(pen, point(6, 0), () => legs(pen, skin, 10, -0.3))
  shape(pen, "#3f7d6b", [
    -10, -15, -9, -21, 7, -20.5, 9.5, -18, 10, -7, 2.5, -7, 2, -12.5, -7, -12.5,
  ])
  at(pen, point(-5, 6), () => ida_from_the_waist(pen))
}

fn ida_from_the_waist(pen: Pen) {
  shape(pen, "#3f7d6b", [-4, -26, -5, -37, 4.5, -37, 4, -26])
  line(pen, "#2d5c50", 1.6, [-3.6, -26, 3.6, -26])
  arm(pen, "#336a5a", -34)
  disc(pen, "#4a2f28", -0.8, -43.2, 5.9)
  face(pen, 0.8, -42)
  oval(pen, "#4a2f28", -0.4, -46, 5, 2.4)
  line(pen, "#4a2f28", 2.6, [-4.5, -42, -6.5, -35, -6.2, -27])
}

fn nan(pen: Pen, stride: F64, is_reaching: Bool) {
  legs(pen, boots, 6, stride)
  shape(pen, "#4b4560", [-9.5, -4, -7, -29, -2, -34, 5, -32, 9, -4])
  shape(pen, "#efe6d2", [2, -22, 7, -22, 9.5, -7, 2, -7])
  shape(pen, "#96608a", [-8.5, -20, -7, -30, -2, -34.5, 6, -32, 6.5, -27])
  if is_reaching { raised_arm(pen, "#3e3952", -28, 15, -44) } else { arm(pen, "#3e3952", -28) }
  disc(pen, "#dedbe2", -3.6, -42.5, 3)
  disc(pen, "#dedbe2", 1, -38.6, 5.6)
  face(pen, 2.4, -37.2)
  oval(pen, "#dedbe2", 1.2, -41.3, 4.8, 2.2)
}

pub fn ewe(pen: Pen) {
  for x in [-8.0, -4.5, 5.0, 8.5] { line(pen, boots, 1.8, [x, -8, x, 0]) }
  for (x, y) in [
    (-8.0, -12.0), (-4.0, -16.0), (3.0, -16.0), (7.0, -12.0), (0.0, -11.0), (-5.0, -10.0),
  ] {
    disc(pen, "#f3eee2", x, y, 5.6)
  }

  oval(pen, boots, 13.5, -17, 4.6, 3.4)
  oval(pen, boots, 9.5, -19.5, 2.8, 1.2)
  disc(pen, "#f3eee2", 14, -18, 0.7)
}
