// Where each name goes on the picture. Everything here is in pixels.
import ../country/people { first_name }
import ../country/spots { spots_at }
import ../rules/hours { height_at }
import ./camera { Camera }
import ./frame { Frame }
import ./labels
import ./markers { Marker }

// `x` and `y` are its middle.
pub data Patch { x: F64, y: F64, width: F64, height: F64 }

pub data Name { text: Text, patch: Patch }

pub data Layout { markers: List<Marker>, held: List<Name>, family: List<Name>, places: List<Name> }

// The Tolleys are the first people, in the order of these names.
pub const family = ["Joss", "Kit", "Ida", "Nan"]

// `width_of` says how wide a name is when it's written.
pub fn lay_out(camera: Camera, frame: Frame, width_of: fn(Str) -> F64) -> Layout {
  marked = markers.markers_of(camera, frame.hour, frame.scene, frame.held, frame.motion.progress)
  var layout = Layout { markers: marked, held: [], family: [], places: [] }
  var named = List<(F64, F64)>()
  for it in marked {
    (x, y) = match it.sign {
      :ring => (it.x, it.y - it.radius - 6.0)
      :pointer(bearing) => (it.x - 36.0 * bearing.cos(), it.y + 5.0 - 22.0 * bearing.sin())
    }

    // Names that would overlap are stacked.
    crowding = named.count(((left, top)) => (left - x).abs() < 44.0 and (top - y).abs() < 17.0)
    layout.held.push(name_at(camera, first_name(it.detail), x, y - 17.0 * F64(crowding), width_of))
    named.push((x, y))
  }

  if height_at(frame.hour) == :people {
    for id, name in family {
      feet = frame.scene.walkers[id].route[0].at.moved(0, 15)
      if not camera.shows(feet, 0) { continue }
      layout.family.push(name_at(camera, name, camera.left_of(feet), camera.top_of(feet), width_of))
    }
  } else {
    layout.places = spots_at(height_at(frame.hour)).map(spot => {
      name_at(camera, spot.name, camera.left_of(spot.at), camera.top_of(spot.at) + 24.0, width_of)
    })
  }

  layout
}

fn name_at(camera: Camera, text: Str, x: F64, baseline: F64, width_of: fn(Str) -> F64) -> Name {
  size = labels.letter_size(camera)
  Name {
    text,
    patch: Patch { x, y: baseline - size / 4.0, width: width_of(text), height: size + 3.0 },
  }
}
