// Whoever carries a held detail is ringed and named, and their path is picked out. Nobody else is.
import browser
import math { tau }
import ../country/people { first_name }
import ../rules/held { Detail }
import ./brush { Pen, stroke }
import ./camera { Camera }
import ./crowd
import ./labels
import ./scene { Scene }

const rose = "#ffa9b8"

// The pen is in units of the ground.
pub fn paint_paths(pen: Pen, camera: Camera, scene: Scene, held: [Detail]) {
  pen.begin_path()
  for detail in held {
    // The way on from a turn isn't shown, since it's no plan of theirs until they reach the light.
    walker = scene.walkers[detail.owner]
    meant = walker.route[..=(walker.turn else walker.route.size - 1)]
    outdoors = meant.filter(step => not step.is_indoors)
    if outdoors.size > 1 { brush.add_line(pen, outdoors.map(step => step.at)) }
  }

  stroke(pen, "rgb(255 140 165 / 0.5)", 6.0 / camera.scale)
}

// The pen is in pixels.
pub fn paint_rings(pen: Pen, camera: Camera, scene: Scene, held: [Detail], progress: F64) {
  radius = 8.0 + 26.0 * min(camera.scale, 1.0)
  var named = List<(F64, F64)>()
  for detail in held {
    at = scene.walkers[detail.owner].position(progress)
    x = (at.x - camera.x) * camera.scale + camera.width / 2.0
    y = (at.y - camera.y) * camera.scale + camera.height / 2.0 - crowd.middle_of_figure(camera)
    pen.begin_path()
    pen.arc(x, y, radius, 0, tau)
    stroke(pen, rose, 1.5)

    // Names that would overlap are stacked.
    crowding = named.count(((left, top)) => (left - x).abs() < 44.0 and (top - y).abs() < 17.0)
    labels.write(pen, camera, first_name(detail), rose, x, y - radius - 6.0 - 17.0 * F64(crowding))
    named.push((x, y))
  }
}
