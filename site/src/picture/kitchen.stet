// The Tolleys' house with its front taken off, as it's seen at moonrise and at moonset.
import browser
import math { pi, tau }
import ../rules/ground { point }
import ../rules/hours { Hour }
import ../rules/plan { Token }
import ./brush { Pen, at, box, disc, glow, line, oval, shape }
import ./figures

const oak = "#7d4f32"
const dark_oak = "#553522"
const iron = "#2f2b36"
const china = "#f4efe4"
const blue = "#5578ad"
const brass = "#e2b955"
const pewter = "#5d6170"
const leather = "#8a3f35"
const paper = "#fff3c4"
const water = "#6fb3e0"
const sock = "#d1342f"

pub fn paint_room(pen: Pen, hour: Hour, seconds: F64, tokens: [Token]) {
  box(pen, "#3a2c2c", -100, -84, 200, 87)
  box(pen, "#cf9459", -96, -79, 192, 67)
  glow(pen, "255 226 150", 0.9, -4, -52, 78)
  box(pen, "#8f5a40", -96, -14, 192, 15)
  for x in -96..96 by 16 {
    line(pen, "#7b4b36", 0.6, [F64(x), -13.5, F64(x) * 1.06 + 4.0, 0.5])
  }

  for x in -84..96 by 28 { box(pen, dark_oak, F64(x), -79, 5, 4) }
  loft(pen)
  smoke(pen, seconds)
  if tokens.has(:bag_behind_door) { door_ajar(pen) } else { door(pen) }
  dresser(pen)
  window(pen)
  clock(pen, hour)
  stove(pen, seconds)
  chair(pen, 33)
  table_for_tea(pen)

  // The lamp.
  line(pen, iron, 0.7, [-4, -79, -4, -66])
  glow(pen, "255 240 190", 0.7, -4, -60, 16)
  disc(pen, "#fff6d0", -4, -61, 3.2)
  shape(pen, "#3f6b5c", [-12, -61, -6, -67, -2, -67, 4, -61])
}

fn loft(pen: Pen) {
  shape(pen, "#2a2440", [-100, -85, -70, -138, 70, -138, 100, -85])
  for x in [-62.0, 0.0, 62.0] { line(pen, "#3d3350", 2.5, [x, -137, x, -86]) }
  for (x, quilt) in [(-54.0, "#8a4a55"), (8.0, "#4f6192")] {
    line(pen, "#6a4c48", 2.2, [
      x,
      -86,
      x,
      -106,
      x,
      -91,
      x + 45.0,
      -91,
      x + 45.0,
      -100,
      x + 45.0,
      -86,
    ])
    oval(pen, "#b9b4c8", x + 8.0, -98, 6, 3)
    box(pen, quilt, x + 12.0, -99, 31, 8)
  }
}

fn smoke(pen: Pen, seconds: F64) {
  for puff in 0..6 {
    age = (seconds / 9.0 + F64(puff) / 6.0) % 1.0
    strength = 0.3 * (pi * age).sin()
    glow(
      pen,
      "190 200 230",
      strength,
      80.0 + 40.0 * age * age,
      -172.0 - 34.0 * age,
      7.0 + 14.0 * age,
    )
  }
}

// Abel's coat is still on the back of it.
fn door(pen: Pen) {
  box(pen, dark_oak, -91, -68, 29, 55)
  box(pen, "#4c6a62", -89, -66, 25, 53)
  shape(pen, "#3b3a48", [-84, -62, -80, -62, -76, -36, -88, -36])
  disc(pen, "#e2b955", -67, -38, 1.2)
}

// It stands a little open, with Ida's bag showing from behind it.
fn door_ajar(pen: Pen) {
  box(pen, dark_oak, -91, -68, 29, 55)
  box(pen, "#27335f", -89, -66, 25, 53)
  at(pen, point(-88, -9), () => bag(pen))
  shape(pen, "#4c6a62", [-64, -66, -64, -13, -85, -6, -85, -69])
  line(pen, "#35504a", 1, [-85, -6, -85, -69])
  shape(pen, "#3b3a48", [-80, -63, -76, -63, -72, -35, -83, -34])
}

fn dresser(pen: Pen) {
  box(pen, dark_oak, -57, -70, 32, 36)
  box(pen, oak, -59, -35, 36, 23)
  for y in [-58.0, -46.0] {
    box(pen, oak, -58, y, 34, 1.6)
    for x in [-51.0, -41.0, -31.0] {
      disc(pen, china, x, y - 4.4, 4.2)
      disc(pen, blue, x, y - 4.4, 2.2)
    }
  }

  line(pen, dark_oak, 0.7, [-58, -29, -24, -29, -41, -29, -41, -13])
}

fn window(pen: Pen) {
  box(pen, china, 14, -70, 26, 26)
  box(pen, "#27335f", 16, -68, 22, 22)
  line(pen, china, 1, [27, -68, 27, -46, 27, -57, 16, -57, 38, -57])
  shape(pen, "#b5564e", [11, -72, 21, -72, 15, -56, 15, -43, 11, -43])
  shape(pen, "#b5564e", [43, -72, 33, -72, 39, -56, 39, -43, 43, -43])
}

fn clock(pen: Pen, hour: Hour) {
  disc(pen, dark_oak, 56, -64, 6.4)
  disc(pen, china, 56, -64, 5.2)
  angle = tau * F64(9 + hour) / 12.0
  line(pen, iron, 0.8, [56, -68, 56, -64, 56.0 + 3.0 * angle.sin(), -64.0 - 3.0 * angle.cos()])
}

fn stove(pen: Pen, seconds: F64) {
  box(pen, iron, 82, -79, 6, 44)
  box(pen, iron, 68, -36, 26, 26)
  box(pen, "#45404e", 66, -38, 30, 3)
  box(pen, "#ff9a3c", 73, -28, 16, 10)
  for x in 76..89 by 4 { line(pen, iron, 1, [F64(x), -28, F64(x), -18]) }
  glow(pen, "255 130 50", 0.5 + 0.08 * (5.0 * seconds).sin() * (3.1 * seconds).cos(), 81, -22, 20)

  // The kettle, and the cat.
  oval(pen, "#b96f42", 75, -42, 5.4, 4.4)
  line(pen, "#b96f42", 1.4, [71, -42, 67, -46])
  for puff in 0..3 {
    age = (seconds / 3.0 + F64(puff) / 3.0) % 1.0
    disc(
      pen,
      "rgb(255 250 240 / {0.5 * (1.0 - age)})",
      66.0 - 2.0 * age,
      -48.0 - 9.0 * age,
      1.0 + 2.0 * age,
    )
  }

  oval(pen, "#e39a4c", 80, -5.5, 8, 4.2 + 0.25 * (1.6 * seconds).sin())
  disc(pen, "#e39a4c", 72.5, -5.5, 3.6)
  shape(pen, "#e39a4c", [69.4, -7, 69.6, -11.4, 72.4, -8.6, 75, -11.4, 75.6, -7])
  line(pen, "#bd7433", 2, [87, -4, 84, -1.6, 77, -1.6])
}

fn chair(pen: Pen, x: F64) {
  line(pen, dark_oak, 1.8, [x + 4.0, -8, x + 5.0, -40, x + 4.0, -21, x - 9.0, -21, x - 9.0, -8])
}

fn table_for_tea(pen: Pen) {
  for x in [-17.0, 9.0] { box(pen, oak, x, -22, 2.6, 19) }
  shape(pen, china, [-20, -26, 14, -26, 15, -18, -21, -18])
  line(pen, blue, 0.8, [-20.4, -20, 14.4, -20])
  teapot(pen)
}

fn teapot(pen: Pen) {
  oval(pen, "#5b3a33", 4, -30, 4.8, 4)
  disc(pen, "#5b3a33", 4, -34.4, 1.1)
  line(pen, "#5b3a33", 1.3, [0, -29, -3.4, -33])
}

// Each of these things is painted about the middle of its foot.
fn bell(pen: Pen) {
  line(pen, "#b08a35", 0.9, [-1.1, -7, -1.1, -9.2, 1.1, -9.2, 1.1, -7])
  disc(pen, "#b08a35", 0, -0.9, 1.1)
  disc(pen, brass, 0, -5.2, 2.5)
  shape(pen, brass, [-4, -1.2, -2.8, -2.8, -2.5, -5.2, 2.5, -5.2, 2.8, -2.8, 4, -1.2])
}

fn jar(pen: Pen, has_lid: Bool) {
  box(pen, "#cfe6f5", -3, -8, 6, 8)
  box(pen, water, -2.4, -4, 4.8, 3.4)
  if has_lid { box(pen, "#d7b14e", -3.2, -9.4, 6.4, 1.6) }
}

// Only its neck shows, and the sock's foot hangs down.
fn jar_in_sock(pen: Pen) {
  at(pen, point(0, -4), () => jar(pen, true))
  line(pen, sock, 4.6, [0.8, -2, 0.8, 2.4, -4, 4.4])
  box(pen, sock, -3.5, -9, 7, 9)
  for y in [-9.0, -6.0] { box(pen, china, -3.5, y, 7, 1.3) }
  disc(pen, china, -4.4, 4.5, 2)
}

fn jar_over_egg_cups(pen: Pen) {
  for x in [-17.0, -12.5, -8.0] {
    at(pen, point(0, -26), () => shape(pen, blue, [
      x - 1.8,
      -4.5,
      x + 1.8,
      -4.5,
      x + 0.5,
      -1,
      x + 1.4,
      0,
      x - 1.4,
      0,
      x - 0.5,
      -1,
    ]))
  }

  line(pen, water, 1.1, [-15.6, -34.4, -13.2, -33.6, -12.5, -31])
  at(pen, point(-23, -36), () => {
    pen.rotate(1.65)
    jar(pen, false)
  })
}

fn mushrooms_in_pan(pen: Pen) {
  for (x, y) in [(-3.6, -6.0), (3.6, -6.0), (0.0, -8.4)] {
    box(pen, "#e5d6bd", x - 0.8, y, 1.6, 5)
    oval(pen, "#fffaf0", x, y - 0.6, 2.6, 1.7)
  }

  line(pen, iron, 1.5, [-6, -3, -11.5, -3.6])
  shape(pen, pewter, [-7, -3.8, 7, -3.8, 5.4, 0, -5.4, 0])
}

// It hangs over the edge of the table.
fn note_under_teapot(pen: Pen) {
  corners = [-2.0, -27.0, 10.0, -27.0, 11.0, -16.5, 0.0, -15.5, -2.0, -27.0]
  shape(pen, paper, corners)
  line(pen, dark_oak, 0.4, corners)
  for y in [-23.4, -21.2, -19.0] { line(pen, iron, 0.5, [1.5, y, 8.5, y - 0.5]) }
  teapot(pen)
}

fn bag(pen: Pen) {
  line(pen, dark_oak, 1, [-3, -9, -2, -12, 2, -12, 3, -9])
  box(pen, leather, -7, -9, 14, 9)
  line(pen, dark_oak, 0.5, [-6.6, -6, 6.6, -6])
  disc(pen, brass, 0, -6, 0.9)
}

// What somebody's night has left in the house.
pub fn paint_token(pen: Pen, token: Token) {
  match token {
    :ewe_indoors => at(pen, point(-50, 0), () => figures.ewe(pen))
    :ewe_outside => at(pen, point(-112, 116), () => figures.ewe(pen))
    :bell_on_dresser => at(pen, point(-52, -35), () => bell(pen))
    :bell_on_ewe => at(pen, point(-39, -6), () => bell(pen))
    :jar_held_up => at(pen, point(38, -52), () => jar(pen, true))
    :jar_in_sock => at(pen, point(42, -27), () => jar_in_sock(pen))
    :jar_on_table => at(pen, point(-8, -26), () => jar(pen, false))
    :jar_over_egg_cups => jar_over_egg_cups(pen)
    :mushrooms_in_pan => at(pen, point(-11, -26), () => mushrooms_in_pan(pen))
    :note_under_teapot => note_under_teapot(pen)
    :bag_on_knees => at(pen, point(21, -26), () => bag(pen))

    // These are painted with the door and with the people.
    :bag_behind_door | :kit_at_table | :ida_in_chair => {}
  }
}
