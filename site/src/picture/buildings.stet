// Houses and landmarks, seen from the front as in a picture map. Each is painted about its foot.
import browser
import math { pi }
import ../country/atlas { atlas }
import ../country/homes
import ../country/places { Place, Valley }
import ../rules/ground { point }
import ./brush { Pen, at, box, disc, line, oval, shape, stroke }
import ./camera { Camera }

const plaster = "#c4ccd4"
const stone = "#a3b0bd"
const timber = "#39445a"
const roofs = ["#4b5675", "#5d5870", "#6f7480"]

pub fn paint(pen: Pen, camera: Camera) {
  for house in atlas.houses[1..] {
    if camera.shows(house.at, 200) { at(pen, house.at, () => cottage(pen, house.address.house)) }
  }

  for valley in Valley.all { at(pen, valley.meadow(), () => haycocks(pen)) }
  at(pen, point(0, 0), () => home(pen))
  at(pen, Place.pump.at().moved(-26, 0), () => pump(pen))
  at(pen, Place.hives.at().moved(0, -24), () => hives(pen))
  at(pen, Place.fold.at().moved(130, -30), () => fold(pen))
  at(pen, Place.knoll.at(), () => knoll(pen))
  at(pen, places.chapel, () => chapel(pen))
  at(pen, places.halt, () => halt(pen))
}

// Where a house's two windows are, from its middle. The house with the kitchen is wider.
pub fn windows_of(house: Int) -> List<F64> {
  if house == homes.tolleys { [-24.0, 40.0] } else { [-54.0, 30.0] }
}

fn windows(pen: Pen, house: Int) {
  for x in windows_of(house) { box(pen, timber, x - 2.0, -48, 28, 26) }
}

fn cottage(pen: Pen, house: Int) {
  oval(pen, "rgb(30 45 66 / 0.35)", -8, 0, 96, 13)
  box(pen, plaster, -72, -62, 144, 62)
  box(pen, stone, if house % 2 == 0 { 32 } else { -50 }, -138, 18, 40)
  shape(pen, roofs[house % roofs.size], [-84, -58, -56, -120, 56, -120, 84, -58])
  line(pen, "#aebfd6", 3, [-56, -120, 56, -120, 84, -58])
  box(pen, timber, -11, -42, 22, 42)
  windows(pen, house)
}

fn home(pen: Pen) {
  oval(pen, "rgb(30 45 66 / 0.35)", -6, 2, 128, 14)
  box(pen, plaster, -100, -84, 200, 86)
  box(pen, stone, 70, -166, 20, 60)
  box(pen, timber, 67, -169, 26, 5)
  shape(pen, roofs[0], [-114, -80, -76, -146, 76, -146, 114, -80])
  for row in 1..6 {
    (y, reach) = (-146.0 + 11.0 * F64(row), 76.0 + 6.3 * F64(row))
    line(pen, "#414b68", 1, [-reach, y, reach, y])
  }

  line(pen, "#aebfd6", 2.5, [-76, -146, 76, -146, 114, -80])
  box(pen, timber, -85, -54, 26, 56)
  windows(pen, homes.tolleys)
  garden(pen)
}

fn garden(pen: Pen) {
  box(pen, stone, -90, 2, 36, 6)

  // The water butt.
  shape(pen, "#55586a", [115, 22, 112, 6, 115, -8, 135, -8, 138, 6, 135, 22])
  for y in [0.0, 14.0] { line(pen, timber, 1.4, [113, y, 137, y]) }
  oval(pen, "#a9c8e6", 125, -8, 10, 3)
  line(pen, timber, 2.4, [111, -80, 119, -68, 119, -16])

  for row in 0..2 {
    y = 52.0 + 17.0 * F64(row)
    line(pen, "#4b6070", 9, [-22, y + 2.0, 92, y + 2.0])
    for plant in 0..8 {
      x = -18.0 + 15.0 * F64(plant) + 3.0 * F64(row)
      oval(pen, "#6c9c94", x, y, 6, 4.5)
      disc(pen, "#a4c9b8", x + 0.5, y - 1.5, 2.8)
    }
  }

  for (x, height) in [(-128.0, 40.0), (-119.0, 54.0), (-109.0, 44.0)] {
    line(pen, "#3c6065", 1.4, [x, 8, x - 2.0, 8.0 - height])
    for bloom in 0..5 {
      disc(
        pen,
        "#d3b4d0",
        x - 2.0 + 3.0 * F64(bloom % 2),
        8.0 - height + 6.0 * F64(bloom),
        1.8 + 0.4 * F64(bloom),
      )
    }
  }

  for (from, to) in [(-150, -78), (-42, 150)] {
    line(pen, stone, 1.6, [F64(from), 95, F64(to), 95])
    for x in from..=to by 8 { line(pen, plaster, 2.6, [F64(x), 103, F64(x), 88]) }
  }
}

fn pump(pen: Pen) {
  box(pen, stone, -22, -10, 34, 10)
  line(pen, timber, 7, [-18, -8, -18, -42])
  line(pen, timber, 3.5, [-38, -26, -28, -44, -18, -46, -18, -32, -4, -32, -4, -26])
}

fn hives(pen: Pen) {
  for x in [-44.0, 0.0, 44.0] {
    box(pen, plaster, x - 14.0, -30, 28, 30)
    shape(pen, timber, [x - 19.0, -28, x, -42, x + 19.0, -28])
  }
}

fn fold(pen: Pen) {
  pen.begin_path()
  pen.ellipse(0, 0, 115, 70, 0, 1.08 * pi, 2.92 * pi)
  stroke(pen, stone, 14)
  for (x, y) in [(-40.0, -15.0), (10.0, -28.0), (55.0, -4.0), (-8.0, 20.0), (42.0, 30.0)] {
    oval(pen, "#e3e8ee", x, y, 17, 11)
  }
}

// The knoll is low enough to be shown by its rings.
fn knoll(pen: Pen) {
  for ring in 1..=3 {
    size = F64(ring)
    oval(pen, "rgb(170 195 205 / 0.2)", 0, 18.0 * size, 75.0 * size, 48.0 * size)
  }
}

fn haycocks(pen: Pen) {
  for n in 0..7 {
    (x, y) = (F64(n * 137 % 380) - 50.0, F64(n * 53) - 10.0)
    pen.begin_path()
    pen.ellipse(x, y, 26, 36, 0, pi, 0)
    pen.fill_style = "#b4b9a4"
    pen.fill()
  }
}

fn chapel(pen: Pen) {
  box(pen, stone, -70, -80, 190, 80)
  shape(pen, roofs[0], [-70, -76, -70, -135, 100, -135, 132, -76])
  box(pen, plaster, -125, -170, 62, 170)
  shape(pen, roofs[1], [-134, -168, -94, -275, -54, -168])
  for x in [-104.0, -30.0, 20.0, 70.0] { box(pen, timber, x, -58, 20, 36) }
  for n in 0..6 {
    box(pen, plaster, 20.0 + F64(n * 34), 40.0 + F64(n % 2 * 34), 15, 22)
  }
}

fn halt(pen: Pen) {
  box(pen, stone, -100, -10, 520, 34)
  cottage(pen, 0)
  for carriage in 0..4 {
    box(pen, "#2b3247", 30.0 + 150.0 * F64(carriage), 40.0 - 12.0 * F64(carriage), 138, 56)
  }
}
