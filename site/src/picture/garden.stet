// What Withydale's luck leaves outside the kitchen. Each thing is painted about the middle of its
// foot, and stands below the family's names and above the fence, where Duchess may be.
import browser
import ../rules/errand { Errand }
import ../rules/ground { Point, point }
import ./brush { Pen, at, box, disc, glow, line, oval, shape, stroke }

const shadow = "rgb(24 20 52 / 0.4)"

pub table place_of(errand: Errand) -> Point {
  :hay    => point(121, 82)
  :stray  => point(-36, 46)
  :stroll => point(-136, 78)
  :eels   => point(28, 48)
  :cart   => point(-92, 48)
}

pub fn paint_thing(pen: Pen, errand: Errand) {
  at(pen, place_of(errand), () => match errand {
    :hay => haycock(pen)
    :stray => cheese(pen)
    :stroll => lantern(pen)
    :eels => basket_of_eels(pen)
    :cart => parcel(pen)
  })
}

fn haycock(pen: Pen) {
  oval(pen, shadow, 0, 0, 25, 3.5)
  pen.begin_path()
  pen.move_to(-23, 0)
  pen.bezier_curve_to(-23, -24, -12, -42, 0, -43)
  pen.bezier_curve_to(12, -42, 23, -24, 23, 0)
  pen.fill_style = "#dcb95c"
  pen.fill()
  for (x, y) in [
    (-16.0, -3.0), (-7.0, -2.0), (7.0, -2.0), (16.0, -3.0), (-12.0, -16.0), (11.0, -16.0),
    (-5.0, -27.0), (5.0, -27.0),
  ] {
    line(pen, "#a9832f", 1.1, [x, y, 0.8 * x, y - 9.0])
  }

  for lean in [-5.0, 0.0, 4.0] { line(pen, "#f0d98c", 1.2, [0, -42, lean, -48]) }
}

// It's on a cloth, and a wedge has been cut to show what it is.
fn cheese(pen: Pen) {
  oval(pen, "#f4efe4", 0, -3, 17, 5)
  oval(pen, "#e09a2b", 0, -6, 13, 4.5)
  box(pen, "#e09a2b", -13, -17, 26, 11)
  oval(pen, "#ffd45e", 0, -17, 13, 4.5)
  shape(pen, "#fff0b0", [0, -17, 11, -14.5, 11, -3.5, 0, -6.5])
  shape(pen, "#f2d27a", [0, -17, -3, -12.5, -3, -1.6, 0, -6.5])
  for (x, y) in [(3.5, -12.5), (7.5, -8.5)] { disc(pen, "#e0b455", x, y, 1.3) }
}

// It hangs from a stick that has been pushed into the grass.
fn lantern(pen: Pen) {
  oval(pen, shadow, -6, 0, 6, 2)
  glow(pen, "255 170 110", 0.6, 8, -32, 22)
  line(pen, "#b98a5a", 1.8, [-7, 0, -7, -44, -2, -50, 8, -49, 8, -43])
  oval(pen, "#f0603f", 8, -32, 10.5, 10)
  oval(pen, "#ffb066", 8, -32, 6.5, 10)
  oval(pen, "#ffe9b0", 8, -32, 2.6, 10)
  for y in [-44.0, -23.0] { box(pen, "#553522", 3.5, y, 9, 3) }
  line(pen, "#f0603f", 1.4, [8, -20, 8, -14])
}

fn basket_of_eels(pen: Pen) {
  oval(pen, shadow, 0, 0, 16, 3)
  oval(pen, "#553522", 0, -16, 15, 3.5)
  for (x, way) in [(-7.0, -1.0), (0.0, 1.0), (8.0, 1.0)] { eel(pen, x, way) }
  shape(pen, "#c9975a", [-15, -15, 15, -15, 11.5, 0, -11.5, 0])
  for y in [-10.0, -5.0] { line(pen, "#8f6233", 0.9, [-12.5, y, 12.5, y]) }
  for x in [-9.0, -3.0, 3.0, 9.0] { line(pen, "#8f6233", 0.9, [x, -15, 0.8 * x, -0.5]) }
  line(pen, "#e3ba80", 2.4, [-15, -15, 15, -15])
}

// It rises out of the basket, and looks to the east if `way` is 1.
fn eel(pen: Pen, x: F64, way: F64) {
  top = -28.0 + 0.5 * x.abs()
  pen.begin_path()
  pen.move_to(x, -14)
  pen.bezier_curve_to(x + 5.0 * way, top + 6.0, x - 5.0 * way, top, x + 5.0 * way, top)
  stroke(pen, "#1f3a3c", 4.4)
  stroke(pen, "#8fc4ae", 2.8)
  disc(pen, "#1f3a3c", x + 4.2 * way, top - 0.3, 0.7)
}

fn parcel(pen: Pen) {
  oval(pen, shadow, 0, 0, 16, 3)
  box(pen, "#c08a55", -13, -17, 26, 17)
  shape(pen, "#dcae7c", [-13, -17, -10, -22, 10, -22, 13, -17])
  line(pen, "#fff3dc", 1.3, [-13, -9, 13, -9])
  line(pen, "#fff3dc", 1.3, [0, 0, 0, -22])
  line(pen, "#fff3dc", 1.2, [0, -21, -6, -26, -6, -21, 6, -26, 6, -21, 0, -21])
  box(pen, "#f4efe4", 4, -6.5, 7, 4.5)
}
