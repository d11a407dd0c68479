// Whoever carries a held detail is ringed, or pointed at if they are out of sight. They are named,
// and their path is picked out. Nobody else is.
import browser
import math { tau }
import ../rules/held { Detail }
import ../rules/hours { Hour }
import ./brush { Pen, line, stroke }
import ./camera { Camera }
import ./colors
import ./crowd
import ./name_painting
import ./scene { Position, Scene }

const pointer_radius = 10.0

// A pointer's bearing is the angle from the middle of the picture to the person.
pub type Sign = ring | pointer(bearing: F64)

// The circle that a sign takes up, in pixels.
pub data Marker { detail: Detail, sign: Sign, x: F64, y: F64, radius: F64 }

pub fn markers_of(
  camera: Camera,
  hour: Hour,
  scene: Scene,
  held: [Detail],
  progress: F64,
) -> List<Marker> {
  // From ten to four each held person has just one sign, and nobody else has any.
  claim if 1 <= hour <= 7 { result.map(it => it.detail) == held } else { result.is_empty() }

  if hour is 0 | hours.moonset { return [] }
  held.map(detail => marker(camera, detail, scene.walkers[detail.owner].position(progress)))
}

fn marker(camera: Camera, detail: Detail, at: Position) -> Marker {
  (east, south) = ((at.x - camera.x) * camera.scale, (at.y - camera.y) * camera.scale)
  (x, y) = (camera.width / 2.0, camera.height / 2.0)
  distance = max(east.abs(), south.abs())
  if distance <= camera.sight() {
    radius = 8.0 + 26.0 * min(camera.scale, 1.0)
    middle = y + south - crowd.middle_of_figure(camera)
    return Marker { detail, sign: :ring, x: x + east, y: middle, radius }
  }

  part = (camera.sight() - pointer_radius) / distance
  sign = Sign.pointer(south.atan2(east))
  Marker { detail, sign, x: x + east * part, y: y + south * part, radius: pointer_radius }
}

// The pen is in units of the ground.
pub fn paint_paths(pen: Pen, camera: Camera, scene: Scene, held: [Detail]) {
  pen.begin_path()
  for detail in held {
    // The way on from a turn isn't shown, since it's no plan of theirs until they reach the light.
    walker = scene.walkers[detail.owner]
    meant = walker.route[..=(walker.turn else walker.route.size - 1)]
    outdoors = meant.filter(step => not step.is_indoors)
    if outdoors.size > 1 { brush.add_line(pen, outdoors.map(step => step.at)) }
  }

  stroke(pen, "rgb(255 140 165 / 0.5)", 6.0 / camera.scale)
}

// The pen is in pixels.
pub fn paint_sign(pen: Pen, marker: Marker) {
  pen.save()
  pen.translate(marker.x, marker.y)
  match marker.sign {
    :ring => {
      pen.begin_path()
      pen.arc(0, 0, marker.radius, 0, tau)
      stroke(pen, colors.held, 1.5)
    }
    :pointer(bearing) => {
      pen.rotate(bearing)
      pen.line_cap = :round
      pen.line_join = :round
      for (color, width) in [(name_painting.outline, 5.5), (colors.held, 2.8)] {
        line(pen, color, width, [-7, 0, 7, 0])
        line(pen, color, width, [1.5, -5, 7, 0, 1.5, 5])
      }
    }
  }

  pen.restore()
}
