// Reads the picture back from its pixels.
import math { tau }
import test_tabs { BrowserTab, TestColor, css }
import ../rules/ground { Point }
import ../rules/hours { Hour, height_at }
import ../testing/page { usual_windows }
import ../testing/wishers { Wisher }
import ./camera { Camera }
import ./crowd

// The first three of the usual windows, in which a name has room to keep to its usual place.
pub const roomy_windows = usual_windows[..3].list()

pub fn camera_of(tab: BrowserTab, hour: Hour) -> Camera {
  box = tab.bounding_box(css("#sky"))
  Camera(F64(Int(height_at(hour))), box.width.round(), box.height.round())
}

// The color of the rings, or nearly, since a thin line takes on some of what is behind it.
pub fn is_rose(color: TestColor) -> Bool { color.r > 190 and color.g + 8 < color.b < color.r }

fn is_rose_at(tab: BrowserTab, camera: Camera, x: F64, y: F64) -> Bool {
  0.0 <= x < camera.width and 0.0 <= y < camera.height and is_rose(tab.color_at(css("#sky"), x, y))
}

pub fn ring_radius(camera: Camera) -> F64 { 8.0 + 26.0 * camera.scale }

// Whether someone who stands at this spot has a ring round them. It's looked for in eight
// directions, since it takes on another color where it crosses a lit window.
pub fn has_ring(tab: BrowserTab, camera: Camera, spot: Point) -> Bool {
  (x, y) = (camera.left_of(spot), camera.top_of(spot) - crowd.middle_of_figure(camera))
  var misses = 0
  for eighth in 0..8 {
    angle = tau * F64(eighth) / 8.0
    is_there = [0.0, -0.7, 0.7].any(slack => {
      radius = ring_radius(camera) + slack
      is_rose_at(tab, camera, x + radius * angle.cos(), y + radius * angle.sin())
    })

    if not is_there { misses += 1 }
    if misses > 2 { return false }
  }

  true
}

// The pixel that is `inset` pixels inside the edge of the moon's sight, on the way to a spot.
pub fn edge_toward(camera: Camera, spot: Point, inset: F64) -> (F64, F64) {
  (east, south) = (F64(spot.x) - camera.x, F64(spot.y) - camera.y)
  part = (min(camera.width, camera.height) / 2.0 - inset) / max(east.abs(), south.abs())
  (camera.width / 2.0 + east * part, camera.height / 2.0 + south * part)
}

// Whether the line from the middle of the picture toward a spot is rose where it meets the edge.
pub fn has_pointer(tab: BrowserTab, camera: Camera, spot: Point) -> Bool {
  [7.0, 10.0, 13.0].all(inset => {
    (x, y) = edge_toward(camera, spot, inset)
    color = tab.color_at(css("#sky"), x, y)
    is_rose(color) and color.a > 245
  })
}

// The pale blue in which places are named. People are gold, or a blue with far less red in it.
pub fn is_place_ink(color: TestColor) -> Bool {
  150 < color.r < color.g < color.b and color.g < color.r + 20
}

// The color of every other pixel on every fourth row of a rectangle, given by its middle and size.
pub fn colors_in(tab: BrowserTab, x: F64, y: F64, width: Int, height: Int) -> List<TestColor> {
  var colors = List<TestColor>()
  for down in -height / 2..=height / 2 by 4 {
    for across in -width / 2..=width / 2 by 2 {
      colors.push(tab.color_at(css("#sky"), x + F64(across), y + F64(down)))
    }
  }

  colors
}

pub const unchanged = TestColor { r: 255, g: 217, b: 143, a: 255 }
pub const changed = TestColor { r: 143, g: 227, b: 255, a: 255 }
pub const for_light = TestColor { r: 200, g: 255, b: 94, a: 255 }
pub const for_dark = TestColor { r: 183, g: 140, b: 255, a: 255 }

// The color of someone in the dark, who has the wish that the model gives them, if any.
pub fn color_of(id: Int, hour: Hour, wishers: [Wisher]) -> TestColor {
  wisher = wishers.first_where(it => it.id == id and it.is_wishing(hour)) else return unchanged
  if wisher.trade.wants_light { for_light } else { for_dark }
}

// Where a point on the ground is drawn. At moonrise the picture is 320 units across its shorter
// side, and centered 40 units above the foot of the house.
pub fn pixel_of(tab: BrowserTab, x: Int, y: Int) -> (F64, F64) {
  box = tab.bounding_box(css("#sky"))
  scale = min(box.width, box.height) / 320.0
  (box.width / 2.0 + F64(x) * scale, box.height / 2.0 + F64(y + 40) * scale)
}
