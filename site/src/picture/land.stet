// The country as it would look under a clear moon. The clouds darken it afterward.
import browser
import math { tau }
import ../country/atlas { atlas }
import ../country/places { Valley }
import ../country/scenery { Mound, scenery }
import ../rules/ground { Point }
import ./brush { Pen, add_circle, add_line, box, stroke }
import ./buildings
import ./camera { Camera }

const grass = "#587684"
const water = "#8fb4d8"
const crops = ["#62838b", "#6f8791", "#527480", "#7b9298"]

pub fn paint(pen: Pen, camera: Camera) {
  box(pen, grass, 0, 0, camera.width, camera.height)
  brush.enter_ground(pen, camera)

  // However high the moon is, a line stays at least a pixel wide.
  pixel = 1.0 / camera.scale
  paint_fields(pen, camera, pixel)
  if camera.scale > 0.25 { paint_grass(pen) }
  paint_water(pen, pixel)
  paint_roads(pen, pixel)
  for hill in scenery.hills {
    if camera.shows(hill.at, hill.size) { paint_hill(pen, hill) }
  }

  paint_trees(pen, scenery.trees.filter(tree => camera.shows(tree.at, 3 * tree.size)))
  buildings.paint(pen, camera)
  pen.restore()
}

fn paint_fields(pen: Pen, camera: Camera, pixel: F64) {
  for field in scenery.fields {
    if not camera.shows(field.corners[0], 900) { continue }
    pen.begin_path()
    add_line(pen, field.corners)
    pen.close_path()
    pen.fill_style = crops[field.crop]
    pen.fill()
    stroke(pen, "#41606d", max(12.0, pixel))
  }
}

// Tufts in a sunflower's spiral, which is thickest by the kitchen and never makes rows.
fn paint_grass(pen: Pen) {
  pen.begin_path()
  for n in 6..620 {
    distance = 9.0 * F64(n).pow(0.76)
    (x, y) = (distance * (F64(n) * 2.39996).cos(), distance * (F64(n) * 2.39996).sin())
    for lean in [-3.0, 0.5, 3.5] {
      pen.move_to(x + lean / 2.0, y)
      pen.line_to(x + lean, y - 6.0 + lean.abs() / 2.0)
    }
  }

  stroke(pen, "#7797a0", 0.9)
}

fn paint_water(pen: Pen, pixel: F64) {
  pen.begin_path()
  for river in atlas.rivers { add_line(pen, river) }
  stroke(pen, "#41606d", max(76.0, 3.0 * pixel))
  stroke(pen, water, max(54.0, 2.0 * pixel))
  for spot in Valley.all.map(valley => valley.mere()) + [places.tarn] { paint_mere(pen, spot) }
  paint_sea(pen, pixel)
}

// An oval with a wavering shore, which is different for each.
fn paint_mere(pen: Pen, middle: Point) {
  pen.begin_path()
  for n in 0..48 {
    angle = tau * F64(n) / 48.0
    waver = 1.0 + 0.07 * (3.0 * angle + F64(middle.x)).sin() + 0.04 * (5.0 * angle).cos()
    pen.line_to(
      F64(middle.x) + 320.0 * waver * angle.cos(),
      F64(middle.y) + 170.0 * waver * angle.sin(),
    )
  }

  pen.fill_style = water
  pen.fill()
}

fn paint_sea(pen: Pen, pixel: F64) {
  pen.begin_path()
  add_line(pen, scenery.coast)
  stroke(pen, "#9aa7a6", 260)
  pen.line_to(90000, -22000)
  pen.line_to(90000, 90000)
  pen.line_to(-90000, 90000)
  pen.fill_style = "#3d5f8c"
  pen.fill()

  // Lines of surf follow the shore.
  for wave in 0..4 {
    brush.at(
      pen,
      Point { x: wave * wave * 70 + wave * 90, y: wave * wave * 70 + wave * 130 },
      () => {
        pen.begin_path()
        add_line(pen, scenery.coast)
        stroke(pen, "rgb(200 225 250 / {0.7 - 0.17 * F64(wave)})", 1.2 * pixel)
      },
    )
  }
}

fn paint_roads(pen: Pen, pixel: F64) {
  pen.begin_path()
  add_line(pen, scenery.railway)
  stroke(pen, "#2f4056", max(26.0, 1.2 * pixel))
  pen.save()
  pen.line_cap = :butt
  pen.set_line_dash([22.0, 130.0])
  stroke(pen, "#2f4056", 90)
  pen.restore()

  for way in atlas.ways {
    pen.begin_path()
    add_line(pen, way.line)
    stroke(
      pen,
      "#94a1a6",
      if way.is_public() { max(F64(way.width), 1.6 * pixel) } else { F64(way.width) },
    )
  }
}

fn paint_hill(pen: Pen, hill: Mound) {
  (x, y, size) = (F64(hill.at.x), F64(hill.at.y), F64(hill.size))
  top = y - size * 0.68

  // The top catches the light, and the foot melts into the grass.
  slope = pen.create_linear_gradient(0, top, 0, y)
  slope.add_color_stop(0, "#9db2c4")
  slope.add_color_stop(1, grass)
  pen.fill_style = slope
  pen.begin_path()
  pen.move_to(x - size, y)
  pen.bezier_curve_to(x - size * 0.5, y - size * 0.2, x - size * 0.35, top, x, top)
  pen.bezier_curve_to(x + size * 0.3, top, x + size * 0.5, y - size * 0.2, x + size, y)
  pen.fill()

  shadow = pen.create_linear_gradient(0, top, 0, y)
  shadow.add_color_stop(0, "rgb(38 56 84 / 0.7)")
  shadow.add_color_stop(1, "rgb(38 56 84 / 0)")
  pen.fill_style = shadow
  pen.begin_path()
  pen.move_to(x - size, y)
  pen.bezier_curve_to(x - size * 0.5, y - size * 0.2, x - size * 0.35, top, x, top)
  pen.bezier_curve_to(
    x - size * 0.2,
    y - size * 0.45,
    x + size * 0.15,
    y - size * 0.3,
    x - size * 0.1,
    y,
  )
  pen.fill()
}

// Every trunk is painted at once, and then each layer of leaves, so that a wood runs together.
fn paint_trees(pen: Pen, trees: [Mound]) {
  pen.begin_path()
  for tree in trees {
    pen.rect(tree.at.x - tree.size / 9, tree.at.y - tree.size, tree.size * 2 / 9, tree.size)
  }

  pen.fill_style = "#2a3c4a"
  pen.fill()

  paint_leaves(pen, trees, "#2e4f5b", [(-0.48, -1.0, 0.58), (0.48, -1.02, 0.6), (0.0, -1.45, 0.72)])
  paint_leaves(pen, trees, "#4a7479", [(0.55, -1.15, 0.4), (0.12, -1.58, 0.52)])
  paint_leaves(pen, trees, "#7aa3a0", [(0.27, -1.76, 0.24)])
}

// Each clump is a circle's x, y and radius, as parts of the tree's size.
fn paint_leaves(pen: Pen, trees: [Mound], color: Str, clumps: [(F64, F64, F64)]) {
  pen.fill_style = color
  for wood in trees.chunks(40) {
    pen.begin_path()
    for tree in wood {
      size = F64(tree.size)
      for (x, y, radius) in clumps {
        add_circle(pen, F64(tree.at.x) + x * size, F64(tree.at.y) + y * size, radius * size)
      }
    }

    pen.fill()
  }
}
