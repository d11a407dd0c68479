// Finds spots on the picture, and reads their pixels back. None of this uses Camera or the heights'
// own numbers, so every test of the picture checks those too.
import math { tau }
import test_tabs { BrowserTab, TestColor, css }
import ../rules/ground { Point }
import ../rules/hours { Hour }
import ./page { usual_windows }
import ./wishers { Wisher }

// The usual windows in which rings and names are read back: a laptop, a monitor and a phone.
pub const pixel_windows = usual_windows[..3].list()

// The ground at the middle of the picture, and how many units fit across its shorter side.
table ground_shown(hour: Hour) -> (F64, F64, F64) {
  0 or 8 => (0.0, -40.0, 320.0)
  1 or 7 => (0.0, 0.0, 1240.0)
  2 or 6 => (850.0, -50.0, 4600.0)
  3 or 5 => (3300.0, -900.0, 10800.0)
  else   => (2200.0, 600.0, 18400.0)
}

// `x` and `y` are the ground at its middle, and `scale` is in pixels to a unit.
pub data Picture { tab: BrowserTab, width: F64, height: F64, x: F64, y: F64, scale: F64 }

// A tab's picture in its present window, once the moon has reached this hour's height.
pub fn picture_at(tab: BrowserTab, hour: Hour) -> Picture {
  box = tab.bounding_box(css("#sky"))
  (width, height) = (box.width.round(), box.height.round())
  (x, y, across) = ground_shown(hour)
  Picture { tab, width, height, x, y, scale: min(width, height) / across }
}

// The moon sees a square, which reaches this many pixels from the middle.
pub fn Picture.sight(self) -> F64 { min(@width, @height) / 2.0 }

pub fn Picture.pixel_of(self, spot: Point) -> (F64, F64) {
  ((F64(spot.x) - @x) * @scale + @width / 2.0, (F64(spot.y) - @y) * @scale + @height / 2.0)
}

pub fn Picture.has_pixel(self, x: F64, y: F64) -> Bool { 0.0 <= x < @width and 0.0 <= y < @height }

pub fn Picture.color_at(self, x: F64, y: F64) -> TestColor { @tab.color_at(css("#sky"), x, y) }

pub fn Picture.color_of(self, spot: Point) -> TestColor {
  (x, y) = @pixel_of(spot)
  @color_at(x, y)
}

// The color of every other pixel on every fourth row of a rectangle, given by its middle and size.
pub fn Picture.colors_in(self, x: F64, y: F64, width: Int, height: Int) -> List<TestColor> {
  var colors = List<TestColor>()
  for down in -height / 2..=height / 2 by 4 {
    for across in -width / 2..=width / 2 by 2 {
      colors.push(@color_at(x + F64(across), y + F64(down)))
    }
  }

  colors
}

// Moves the mouse over a spot.
pub fn Picture.point_at(self, spot: Point) {
  (x, y) = @pixel_of(spot)
  @tab.point_at(css("#sky"), x, y)
}

pub fn Picture.finger_down(self, spot: Point) {
  (x, y) = @pixel_of(spot)
  @tab.finger_down(css("#sky"), x, y)
}

pub fn Picture.ring_radius(self) -> F64 { 8.0 + 26.0 * @scale }

// Whether someone who stands at this spot has a ring round them. It's looked for in eight
// directions, since it takes on another color where it crosses a lit window.
pub fn Picture.has_ring(self, spot: Point) -> Bool {
  // Someone who is near enough to be a figure is ringed about their waist.
  (x, y) = @pixel_of(if @scale < 0.3 { spot } else { spot.moved(0, -20) })
  var misses = 0
  for eighth in 0..8 {
    angle = tau * F64(eighth) / 8.0
    is_there = [0.0, -0.7, 0.7].any(slack => {
      radius = @ring_radius() + slack
      (left, top) = (x + radius * angle.cos(), y + radius * angle.sin())
      @has_pixel(left, top) and is_rose(@color_at(left, top))
    })

    if not is_there { misses += 1 }
    if misses > 2 { return false }
  }

  true
}

// The pixel that is `inset` pixels inside the edge of the moon's sight, on the way to a spot.
pub fn Picture.edge_toward(self, spot: Point, inset: F64) -> (F64, F64) {
  (east, south) = (F64(spot.x) - @x, F64(spot.y) - @y)
  part = (@sight() - inset) / max(east.abs(), south.abs())
  (@width / 2.0 + east * part, @height / 2.0 + south * part)
}

// Whether the line from the middle of the picture toward a spot is rose where it meets the edge.
pub fn Picture.has_pointer(self, spot: Point) -> Bool {
  [7.0, 10.0, 13.0].all(inset => {
    (x, y) = @edge_toward(spot, inset)
    color = @color_at(x, y)
    is_rose(color) and color.a > 245
  })
}

pub fn rgb(color: TestColor) -> (Int, Int, Int) { (color.r, color.g, color.b) }

// The color of the rings, or nearly, since a thin line takes on some of what is behind it.
pub fn is_rose(color: TestColor) -> Bool { color.r > 190 and color.g + 8 < color.b < color.r }

pub const unchanged = TestColor { r: 255, g: 217, b: 143, a: 255 }
pub const changed = TestColor { r: 143, g: 227, b: 255, a: 255 }
pub const for_light = TestColor { r: 200, g: 255, b: 94, a: 255 }
pub const for_dark = TestColor { r: 183, g: 140, b: 255, a: 255 }

// The color of someone in the dark, who has the wish that the model gives them, if any.
pub fn mark_color(id: Int, hour: Hour, wishers: [Wisher]) -> TestColor {
  wisher = wishers.first_where(it => it.id == id and it.is_wishing(hour)) else return unchanged
  if wisher.trade.wants_light { for_light } else { for_dark }
}
