// The people, their paths and their windows, all of which show through the clouds.
import browser
import math { tau }
import ../country/atlas { atlas }
import ../rules/errand { Wish }
import ../rules/ground { Light }
import ./brush { Pen, add_circle, box, disc, glow, stroke }
import ./buildings
import ./camera { Camera }
import ./colors
import ./figures
import ./scene { Position, Scene, Walker, pause_begins }

const outline = "#10142e"

table color_of(wish: Wish) -> Str {
  :light => colors.for_light
  :dark  => colors.for_dark
}

// Below this scale a person is only a dot.
const figure_scale = 0.3

pub fn paint_windows(pen: Pen, camera: Camera, scene: Scene) {
  for number in scene.lit_houses {
    house = atlas.houses[number]
    if not camera.shows(house.at, 200) { continue }
    brush.at(pen, house.at, () => {
      glow(pen, "255 170 80", 0.26, 0, -30, 115.0 + 4.0 / camera.scale)
      for x in buildings.windows_of(number) {
        box(pen, "#ffc46b", x, -46, 24, 22)
        box(pen, "#6b4a35", x + 11.0, -46, 2, 22)
        box(pen, "#6b4a35", x, -36, 24, 2)
      }
    })
  }
}

// The footsteps that the light reaches are painted larger, and white.
pub fn paint_footsteps(pen: Pen, camera: Camera, scene: Scene, light: Light?) {
  size = (0.9 + 1.3 * camera.scale.sqrt()).clamp(0.0, 2.4) / camera.scale
  is_lit = scene.footsteps.map(step => light is some(beam) and step.is_lit_by(beam))
  for (wanted, color, radius) in [
    (false, "rgb(240 200 140 / 0.62)", 0.8 * size),
    (true, "#ffffff", size),
  ] {
    pen.begin_path()
    for i, step in scene.footsteps {
      if is_lit[i] == wanted and camera.shows(step.at, 20) {
        add_circle(pen, F64(step.at.x), F64(step.at.y), radius)
      }
    }

    pen.fill_style = color
    pen.fill()
  }
}

pub fn paint_walker(pen: Pen, camera: Camera, walker: Walker, progress: F64) {
  (at, wishing) = (walker.position(progress), walker.wish_at(progress))
  size = dot_size(camera)
  if at.is_indoors {
    // Someone who is about to set out is hidden, but their wish shows at the door.
    if wishing is some(wish) {
      paint_wish(pen, camera, wish, at.x + aside(camera, walker), at.y)
    }

    return
  }

  color = match wishing {
    some(wish) => color_of(wish)
    none => if walker.has_turned_by(progress) { colors.changed } else { colors.unchanged }
  }

  if walker.turn is not none { paint_ripple(pen, camera, at, progress) }
  if camera.scale >= figure_scale {
    pen.save()
    pen.translate(at.x, at.y)
    figures.anyone(pen, color, stride_of(at, progress))
    pen.restore()
    if wishing is some(wish) {
      paint_wish(pen, camera, wish, at.x, at.y - 44.0 - 1.5 * size)
    }
  } else if wishing is some(wish) {
    paint_wish(pen, camera, wish, at.x, at.y)
  } else {
    disc(pen, outline, at.x, at.y, size + 1.0 / camera.scale)
    disc(pen, color, at.x, at.y, size)
  }
}

// The radius of a dot, in units of the ground.
fn dot_size(camera: Camera) -> F64 { (2.0 + 9.0 * min(camera.scale, 0.5)) / camera.scale }

// The wishes at one door stand in a row, so that none hides another.
fn aside(camera: Camera, walker: Walker) -> F64 {
  3.0 * dot_size(camera) * F64(walker.wishers_ahead)
}

// A star for light and a square for the dark, as in the key.
fn paint_wish(pen: Pen, camera: Camera, wish: Wish, x: F64, y: F64) {
  pen.begin_path()
  match wish {
    :light => {
      tip = dot_size(camera) + 3.0 / camera.scale
      for corner in 0..10 {
        (angle, reach) = (tau * F64(corner) / 10.0, if corner % 2 == 0 { tip } else { 0.45 * tip })
        pen.line_to(x + reach * angle.sin(), y - reach * angle.cos())
      }

      pen.close_path()
    }
    :dark => {
      half = dot_size(camera) + 0.5 / camera.scale
      pen.rect(x - half, y - half, 2.0 * half, 2.0 * half)
    }
  }

  stroke(pen, outline, 2.0 / camera.scale)
  pen.fill_style = color_of(wish)
  pen.fill()
}

// How many pixels above its feet the middle of a person is drawn.
pub fn middle_of_figure(camera: Camera) -> F64 {
  if camera.scale < figure_scale { 0.0 } else { 20.0 * camera.scale }
}

// The pixel at the middle of a person, or of their wish if that is all that shows from under a
// roof.
pub fn middle_of(camera: Camera, walker: Walker, progress: F64) -> (F64, F64)? {
  at = walker.position(progress)
  if at.is_indoors and walker.wish_at(progress) is none { return none }
  x = (at.x - camera.x) * camera.scale + camera.width / 2.0
  y = (at.y - camera.y) * camera.scale + camera.height / 2.0
  if at.is_indoors {
    (x + aside(camera, walker) * camera.scale, y)
  } else {
    (x, y - middle_of_figure(camera))
  }
}

pub fn stride_of(at: Position, progress: F64) -> F64 {
  if at.is_moving { (progress * 60.0).sin() } else { 0.0 }
}

// A ring spreads from someone at the moment when they think again.
pub fn paint_ripple(pen: Pen, camera: Camera, at: Position, progress: F64) {
  spread = (progress - pause_begins) / 0.25
  if not (0.0 < spread < 1.0) { return }
  pen.begin_path()
  pen.arc(at.x, at.y, (4.0 + 22.0 * spread) / camera.scale, 0, tau)
  stroke(pen, "rgb(143 227 255 / {1.0 - spread})", 1.5 / camera.scale)
}
