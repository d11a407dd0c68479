// Where each name goes on the picture. A name has a usual place, and is moved no further from it
// than it has to be to be read. Everything here is in pixels.
import math { tau }
import ../country/people { first_name }
import ../country/spots { spots_at }
import ../rules/family { Tolley }
import ../rules/ground { Point }
import ../rules/hours { height_at }
import ./camera { Camera, altitude_of, ease, mix }
import ./crowd
import ./frame { Frame }
import ./markers { Marker }
import ./name_painting { Name }
import ./patch { Patch }

pub data Layout { markers: List<Marker>, held: List<Name>, family: List<Name>, places: List<Name> }

const clearance = 1.0
const dot_radius = 4.0
const furthest_move = 96
const directions = 32

// How many pixels it's worth moving a name to avoid touching something, being nearest to what it
// doesn't name, lying under a person, and each pixel of straying from what it does name.
const cost_of_clash = 1000.0
const cost_of_misleading = 120.0
const cost_of_bystander = 24.0
const cost_of_straying = 2.0

// `width_of` says how wide a name is when it's written.
pub fn lay_out(camera: Camera, frame: Frame, width_of: fn(Str) -> F64) -> Layout {
  sheet = sheet_of_held(camera, frame, frame.motion.progress, width_of)
  is_close = height_at(frame.hour) == :people
  Layout {
    markers: sheet.markers,
    held: sheet.names,
    family: if is_close { family_names(camera, frame, width_of) } else { [] },
    places: if is_close { [] } else { gliding_place_names(camera, frame, width_of) },
  }
}

// The held people are named first, above a ring or behind an arrow.
fn sheet_of_held(camera: Camera, frame: Frame, progress: F64, width_of: fn(Str) -> F64) -> Sheet {
  marked = markers.markers_of(camera, frame.hour, frame.scene, frame.held, progress)
  var sheet = Sheet { camera, dial: frame.dial, markers: marked }
  for it in marked {
    text = first_name(it.detail)
    (width, height) = (width_of(text), line_height(camera))
    (east, south) = match it.sign {
      :ring => (0.0, -1.0)
      :pointer(bearing) => (-bearing.cos(), -bearing.sin())
    }

    room = it.radius + 2.0 * clearance
    (x, y) = (it.x + east * (room + width / 2.0), it.y + south * (room + height / 2.0))
    sheet.add(Name { text, patch: Patch { x, y, width, height } }, patch => {
      gap = patch.gap_to(it.x, it.y)
      is_misleading = marked.any(other => patch.gap_to(other.x, other.y) < gap - clearance)
      cost_of_straying * max(gap - room, 0.0) + if is_misleading { cost_of_misleading } else { 0.0 }
    })
  }

  sheet
}

fn family_names(camera: Camera, frame: Frame, width_of: fn(Str) -> F64) -> List<Name> {
  var sheet = Sheet { camera, dial: frame.dial, markers: [] }
  for tolley in Tolley.all {
    feet = frame.scene.walkers[tolley.id()].route[0].at.moved(0, 15)
    if camera.shows(feet, 0) {
      sheet.add(name_below(camera, tolley.first_name, feet, 0.0, width_of), _ => 0.0)
    }
  }

  sheet.names
}

// The places are named only for the still pictures before and after the hour's walk, and glide from
// one to the other. Otherwise they would jump about as people went by, or as the moon climbed.
fn gliding_place_names(camera: Camera, frame: Frame, width_of: fn(Str) -> F64) -> List<Name> {
  height = height_at(frame.hour)
  still = Camera(altitude_of(height), camera.width, camera.height)
  walked = ease(frame.motion.progress)
  var placed = place_names(still, frame, 0.0, width_of)
  after = if walked == 0.0 { copy placed } else { place_names(still, frame, 1.0, width_of) }
  for i, spot in spots_at(height) {
    edit patch = placed[i].patch
    patch.x =
      mix(patch.x, after[i].patch.x, walked) + camera.left_of(spot.at) - still.left_of(spot.at)
    patch.y =
      mix(patch.y, after[i].patch.y, walked) + camera.top_of(spot.at) - still.top_of(spot.at)
  }

  placed
}

fn place_names(
  camera: Camera,
  frame: Frame,
  progress: F64,
  width_of: fn(Str) -> F64,
) -> List<Name> {
  var sheet = sheet_of_held(camera, frame, progress, width_of)
  spots = spots_at(height_at(frame.hour))
  pixels = spots.map(spot => (camera.left_of(spot.at), camera.top_of(spot.at)))
  bystanders = frame.scene.walkers.filter_map(it => crowd.middle_of(camera, it, progress))
  for i, spot in spots {
    usual = name_below(camera, spot.name, spot.at, 24.0, width_of)
    usual_gap = usual.patch.gap_to(pixels[i].0, pixels[i].1)
    near =
      bystanders.filter(((x, y)) => usual.patch.is_within(F64(furthest_move) + dot_radius, x, y))
    sheet.add(usual, patch => {
      gap = patch.gap_to(pixels[i].0, pixels[i].1)
      is_misleading = pixels.any(((x, y)) => patch.gap_to(x, y) < gap)
      cost_of_straying * max(gap - usual_gap, 0.0)
        + (if is_misleading { cost_of_misleading } else { 0.0 })
        + cost_of_bystander * F64(near.count(((x, y)) => patch.is_within(dot_radius, x, y)))
    })
  }

  sheet.names[sheet.markers.size..].list()
}

fn line_height(camera: Camera) -> F64 { name_painting.letter_size(camera) + 3.0 }

// A name whose letters stand `drop` pixels below a spot.
fn name_below(camera: Camera, text: Str, spot: Point, drop: F64, width_of: fn(Str) -> F64) -> Name {
  y = camera.top_of(spot) + drop - name_painting.baseline_of(camera)
  Name {
    text,
    patch: Patch { x: camera.left_of(spot), y, width: width_of(text), height: line_height(camera) },
  }
}

// The names so far, and what else the next one has to keep off.
type Sheet { camera: Camera, dial: Patch, markers: List<Marker>, names: List<Name> = [] }

// Puts a name where it costs least, counting the move and its `drawback`, which is never negative.
// In a window that has no room for it, that is where it clashes with the fewest things.
fn Sheet.add(edit self, usual: Name, drawback: fn(Patch) -> F64) {
  var best = usual.patch, least = F64.infinity()
  for distance in 0..=furthest_move by 2 {
    moved = F64(distance)
    if moved >= least { break }
    for direction in 0..if distance == 0 { 1 } else { directions } {
      angle = tau * F64(direction) / F64(directions)
      patch = Patch {
        ..usual.patch,
        x: usual.patch.x + moved * angle.sin(),
        y: usual.patch.y + moved * angle.cos(),
      }

      at_least = moved + cost_of_clash * F64(@count_clashes(patch))
      if at_least >= least { continue }
      cost = at_least + drawback(patch)
      if cost < least {
        best = patch
        least = cost
      }
    }
  }

  @names.push(Name { ..usual, patch: best })
}

fn Sheet.count_clashes(self, patch: Patch) -> Int {
  across = (patch.x - @camera.width / 2.0).abs() + patch.width / 2.0
  down = (patch.y - @camera.height / 2.0).abs() + patch.height / 2.0
  [max(across, down) > @camera.sight(), patch.touches(@dial, clearance)].count(it => it)
    + @markers.count(it => patch.gap_to(it.x, it.y) < it.radius + clearance)
    + @names.count(it => patch.touches(it.patch, clearance))
}
