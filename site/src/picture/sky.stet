// The clouds, the dark that they cast, and the gap in them.
import browser
import math { tau }
import random
import ./brush { Pen, glow, stroke }
import ./camera { Camera, ease, mix }

// The gap as it's drawn, in pixels. `openness` goes from 0 to 1.
pub data Gap { x: F64, y: F64, radius: F64, openness: F64 }

const tile_size = 160

// A square of thin cloud, whose edges match so that it can be repeated.
pub fn make_clouds(pen: Pen) -> CanvasPattern? {
  var rng = random.new(5)
  lattice = List.filled_by(64 * 64, _ => rng.float())
  tile = OffscreenCanvas(tile_size, tile_size)

  // This keeps the tile off the GPU, where a reset would spoil it and all that's painted after it.
  tile_pen = try tile.get_context("2d", will_read_frequently: true)
  tile_pen.fill_style = "#8496d2"
  for y in 0..tile_size {
    for x in 0..tile_size {
      (across, down) = (F64(x) / F64(tile_size), F64(y) / F64(tile_size))
      thickness = [1, 2, 4, 8].sum(n => noise(lattice, across, down, 3 * n, 6 * n) / F64(n)) / 1.875
      tile_pen.global_alpha = ease((thickness - 0.46) * 3.0)
      tile_pen.fill_rect(x, y, 1, 1)
    }
  }

  pen.create_pattern(tile, "repeat")
}

// A smooth number from 0 to 1, which repeats after so many columns and rows of the lattice.
fn noise(lattice: [F64], across: F64, down: F64, columns: Int, rows: Int) -> F64 {
  (x, y) = (across * F64(columns), down * F64(rows))
  (column, row) = (x.floor().to_int_clamped(0, 63), y.floor().to_int_clamped(0, 63))
  (next_column, top, bottom) = ((column + 1) % columns, 64 * row, 64 * ((row + 1) % rows))
  slide = ease(x - x.floor())
  upper = mix(lattice[top + column], lattice[top + next_column], slide)
  lower = mix(lattice[bottom + column], lattice[bottom + next_column], slide)
  mix(upper, lower, ease(y - y.floor()))
}

// `dawn` goes from 0 to 1 as the night ends.
pub fn paint_dark(pen: Pen, camera: Camera, dawn: F64) {
  (x, y) = (camera.width / 2.0, camera.height / 2.0)
  dark = pen.create_radial_gradient(x, y, 0.5 * min(x, y), x, y, x.hypot(y))
  tint = "{mix(10.0, 52.0, dawn)} {mix(15.0, 26.0, dawn)} {mix(52.0, 104.0, dawn)}"
  dark.add_color_stop(0, "rgb({tint} / {mix(0.6, 0.42, dawn)})")
  dark.add_color_stop(1, "rgb({tint} / {mix(0.9, 0.66, dawn)})")
  pen.fill_style = dark
  pen.fill_rect(0, 0, camera.width, camera.height)
  if dawn > 0.0 {
    glow(pen, "255 160 130", 0.85 * dawn, camera.width, 0, 1.2 * camera.width)
  }
}

// Two layers drift over the ground. As the moon climbs, the lower shrinks and fades, and a new one
// comes in above, so that she always seems to be rising through them.
pub fn paint_clouds(pen: Pen, camera: Camera, clouds: CanvasPattern, seconds: F64) {
  level = (max(camera.width, camera.height) / camera.scale).log2()
  cover = mix(0.1, 0.4, ease((level - 8.5) / 3.0))
  for layer in [level.floor(), level.floor() + 1.0] {
    zoom = 1.5 * (2.0).pow(layer) * camera.scale / F64(tile_size)
    x = camera.width / 2.0 - camera.x * camera.scale + zoom * (0.7 * seconds + 53.0 * layer)
    y = camera.height / 2.0 - camera.y * camera.scale + zoom * 31.0 * layer
    pen.save()
    pen.global_alpha = cover * (1.0 - (layer - level).abs())
    pen.transform(zoom, 0, 0, zoom, x, y)
    pen.fill_style = clouds
    pen.fill_rect(-x / zoom, -y / zoom, camera.width / zoom, camera.height / zoom)
    pen.restore()
  }
}

// The moon's sight is a square, so the ends of a longer canvas fade into the night. They are gone
// within a light's radius of that square, so she can light whatever still shows.
pub fn paint_edges(pen: Pen, camera: Camera) {
  (x, y) = (camera.width / 2.0, camera.height / 2.0)
  gone = 1.15 * min(x, y)
  (east, south) = if x > y { (gone, 0.0) } else { (0.0, gone) }
  edges = pen.create_linear_gradient(x - east, y - south, x + east, y + south)
  for (at, alpha) in [(0.0, 1.0), (0.03, 0.6), (0.06, 0.2), (0.1, 0.0)] {
    for stop in [at, 1.0 - at] { edges.add_color_stop(stop, "rgb(11 16 36 / {alpha})") }
  }

  pen.fill_style = edges
  pen.fill_rect(0, 0, camera.width, camera.height)
}

// Rubs out the dark, and lets down a beam. `slant` is 1 for a moon in the east, and -1 in the west.
pub fn paint_gap(pen: Pen, gap: Gap, slant: F64) {
  (x, y, radius) = (gap.x, gap.y, gap.radius)
  hole = pen.create_radial_gradient(x, y, 0.86 * radius, x, y, 1.06 * radius)
  hole.add_color_stop(0, "rgb(0 0 0 / {gap.openness})")
  hole.add_color_stop(1, "rgb(0 0 0 / 0)")
  pen.global_composite_operation = :destination_out
  pen.fill_style = hole
  pen.fill_rect(x - 2.0 * radius, y - 2.0 * radius, 4.0 * radius, 4.0 * radius)
  pen.global_composite_operation = :source_over

  pen.save()
  pen.global_alpha = gap.openness
  pen.translate(x, y)
  pen.rotate(0.9 * slant)
  paint_beam(pen, radius)
  glow(pen, "205 222 255", 0.42, 0, 0, 1.7 * radius)
  pen.restore()
}

// The exact edge of the light.
pub fn paint_rim(pen: Pen, gap: Gap) {
  pen.begin_path()
  pen.arc(gap.x, gap.y, gap.radius, 0, tau)
  stroke(pen, "rgb(225 236 255 / {0.55 * gap.openness})", 1)
}

// A long, thin glow that leans away from the gap, toward the moon.
fn paint_beam(pen: Pen, radius: F64) {
  pen.save()
  pen.scale(1, 3.4)
  glow(pen, "205 222 255", 0.3, 0, -0.8 * radius, 1.25 * radius)
  pen.restore()
}
