import ../country/people { world }
import ../rules/held { Detail }
import ../rules/hours { Hour }
import ../rules/roads { Step }
import ../testing/aims { aim_near_home, aims_of, night_at }
import ../testing/branches { nights_of }
import ./frame { Motion }
import ./scene { Scene, scene_of }

// The canvas and the dial, as Chromium lays them out in some windows.
table Screen   | width: F64 | height: F64 | dial_left: F64 | dial_top: F64 | dial_width: F64 {
  laptop       | 768.0      | 722.0       | 621.5          | 16.0          | 130.5
  monitor      | 1312.0     | 1002.0      | 1144.0         | 16.0          | 152.0
  phone        | 390.0      | 349.0       | 297.2          | 4.8           | 88.0
  small_phone  | 360.0      | 269.0       | 267.2          | 4.8           | 88.0
  turned_phone | 460.0      | 299.0       | 356.0          | 16.0          | 88.0
}

fn Screen.dial(self) -> Patch {
  height = @dial_width * 100.0 / 168.0
  Patch {
    x: @dial_left + @dial_width / 2.0,
    y: @dial_top + height / 2.0,
    width: @dial_width,
    height,
  }
}

fn are_apart(a: Patch, b: Patch) -> Bool {
  a.x + a.width / 2.0 <= b.x - b.width / 2.0
    or b.x + b.width / 2.0 <= a.x - a.width / 2.0
    or a.y + a.height / 2.0 <= b.y - b.height / 2.0
    or b.y + b.height / 2.0 <= a.y - a.height / 2.0
}

fn gap_between(patch: Patch, x: F64, y: F64) -> F64 {
  nearest_x = x.clamp(patch.x - patch.width / 2.0, patch.x + patch.width / 2.0)
  nearest_y = y.clamp(patch.y - patch.height / 2.0, patch.y + patch.height / 2.0)
  (x - nearest_x).hypot(y - nearest_y)
}

// Checks a still picture. `spread` is the width of a letter as a part of its size, since each
// reader's browser has its own fonts.
fn expect_legible(
  screen: Screen,
  hour: Hour,
  scene: Scene,
  held: [Detail],
  progress: F64,
  spread: F64,
) {
  height = height_at(hour)
  camera = Camera(altitude_of(height), screen.width, screen.height)
  motion = Motion { altitude: altitude_of(height), progress }
  size = name_painting.letter_size(camera)
  layout = lay_out(
    camera,
    Frame { hour, scene, held, light: none, motion, dial: screen.dial() },
    text => { spread * size * F64(text.char_count()) + 6.0 },
  )

  all = layout.held + layout.family + layout.places
  half = min(screen.width, screen.height) / 2.0
  for i, name in all {
    patch = name.patch
    for other in all[..i] { expect are_apart(patch, other.patch) }
    for it in layout.markers { expect gap_between(patch, it.x, it.y) >= it.radius }
    expect are_apart(patch, screen.dial())

    // Beyond the moon's square, the picture fades to nothing.
    expect (patch.x - screen.width / 2.0).abs() + patch.width / 2.0 <= half + 0.001
    expect (patch.y - screen.height / 2.0).abs() + patch.height / 2.0 <= half + 0.001
  }

  // Every place has its name near by, and nearer to it than to any other place. On the smallest
  // screen, two rings and the dial can leave no such room.
  spots = if height == :people { [] } else { spots_at(height) }
  expect layout.places.map(it => it.text) == spots.map(it => it.name)
  for i, name in layout.places {
    gaps = spots.map(it => gap_between(name.patch, camera.left_of(it.at), camera.top_of(it.at)))
    expect gaps[i] <= 48.0
    if screen != :small_phone { expect gaps[i] == gaps.min() }
  }

  // Three people can share a spot, so a name can be two lines away.
  expect layout.held.map(it => it.text) == layout.markers.map(it => first_name(it.detail))
  for i, it in layout.markers {
    expect gap_between(layout.held[i].patch, it.x, it.y) - it.radius
      <= 2.0 * layout.held[i].patch.height + 6.0
  }
}

// Everywhere that the carrier of a detail can be when an hour strikes.
fn steps_of(detail: Detail, hour: Hour) -> List<Step> {
  places = nights_of(detail).map(night => {
    night_at(hour, aims: aims_of(night)).lives[detail.owner].now.place
  })

  Set.of(places).keys().map(place => world.roads.steps[place])
}

// Tries every way of adding to the held details from `rest`, with their owners at each of `steps`.
fn expect_all_legible(
  screen: Screen,
  hour: Hour,
  edit scene: Scene,
  held: [Detail],
  rest: [Detail],
  steps: [List<Step>],
) {
  expect_legible(screen, hour, scene, held, 0.0, 0.5)
  if held.size == 3 { return }
  for i, detail in rest {
    for step in steps[detail.owner] {
      scene.walkers[detail.owner].route = [step]
      expect_all_legible(screen, hour, edit scene, held + [detail], rest[i + 1..], steps)
    }
  }
}

test "whoever is held, and wherever they can be when an hour strikes, every name can be read" {
  set_time_limit(3m)
  hour = each(1..=7)
  steps = Detail.all.map(detail => steps_of(detail, hour))
  var scene = scene_of(night_at(hour), none, world.roads)
  for screen in Screen.all {
    expect_all_legible(screen, hour, edit scene, [], Detail.all, steps)
  }
}

test "in any night and any font, every name can be read before an hour's walk and after it" (
  screen: Screen,
  choices: [(i8, i8); 9],
  details: [Detail; 3],
  spread: u8,
) {
  held = Set.of(details).keys()
  var night = copy world.moonrise
  for choice in choices {
    later = night.after([aim_near_home(night.hour(), choice)], world.roads)
    scene = scene_of(night, if night.is_over() { none } else { later }, world.roads)
    for progress in [0.0, 1.0] {
      expect_legible(screen, night.hour(), scene, held, progress, 0.4 + F64(spread) / 2000.0)
    }

    night = later
  }
}
