// The people, their paths and their windows, all of which show through the clouds.
import browser
import math { tau }
import ../country/atlas { atlas }
import ../rules/ground { Light }
import ./brush { Pen, add_circle, box, disc, glow, stroke }
import ./buildings
import ./camera { Camera }
import ./figures
import ./scene { Position, Scene, Walker, pause_begins }

const unchanged = "#ffd98f"
const changed = "#8fe3ff"

// Below this scale a person is only a dot.
const figure_scale = 0.3

pub fn paint_windows(pen: Pen, camera: Camera, scene: Scene) {
  for number in scene.lit_houses {
    house = atlas.houses[number]
    if not camera.shows(house.at, 200) { continue }
    brush.at(pen, house.at, () => {
      glow(pen, "255 170 80", 0.26, 0, -30, 115.0 + 4.0 / camera.scale)
      for x in buildings.windows_of(number) {
        box(pen, "#ffc46b", x, -46, 24, 22)
        box(pen, "#6b4a35", x + 11.0, -46, 2, 22)
        box(pen, "#6b4a35", x, -36, 24, 2)
      }
    })
  }
}

// The footsteps that the light reaches are painted larger, and white.
pub fn paint_footsteps(pen: Pen, camera: Camera, scene: Scene, light: Light?) {
  size = (0.9 + 1.3 * camera.scale.sqrt()).clamp(0.0, 2.4) / camera.scale
  is_lit = scene.footsteps.map(step => light is some(beam) and step.is_lit_by(beam))
  for (wanted, color, radius) in [
    (false, "rgb(240 200 140 / 0.62)", 0.8 * size),
    (true, "#ffffff", size),
  ] {
    pen.begin_path()
    for i, step in scene.footsteps {
      if is_lit[i] == wanted and camera.shows(step.at, 20) {
        add_circle(pen, F64(step.at.x), F64(step.at.y), radius)
      }
    }

    pen.fill_style = color
    pen.fill()
  }
}

pub fn paint_walker(pen: Pen, camera: Camera, walker: Walker, progress: F64) {
  at = walker.position(progress)
  if at.is_indoors { return }
  color = if walker.has_turned_by(progress) { changed } else { unchanged }
  if walker.turn is not none { paint_ripple(pen, camera, at, progress) }
  if camera.scale < figure_scale {
    size = (2.0 + 9.0 * camera.scale) / camera.scale
    disc(pen, "#10142e", at.x, at.y, size + 1.0 / camera.scale)
    disc(pen, color, at.x, at.y, size)
    return
  }

  pen.save()
  pen.translate(at.x, at.y)
  figures.anyone(pen, color, stride_of(at, progress))
  pen.restore()
}

// How many pixels above its feet the middle of a person is drawn.
pub fn middle_of_figure(camera: Camera) -> F64 {
  if camera.scale < figure_scale { 0.0 } else { 20.0 * camera.scale }
}

// The pixel at the middle of a person, unless they are hidden by a roof.
pub fn middle_of(camera: Camera, at: Position) -> (F64, F64)? {
  if at.is_indoors { return none }
  x = (at.x - camera.x) * camera.scale + camera.width / 2.0
  (x, (at.y - camera.y) * camera.scale + camera.height / 2.0 - middle_of_figure(camera))
}

pub fn stride_of(at: Position, progress: F64) -> F64 {
  if at.is_moving { (progress * 60.0).sin() } else { 0.0 }
}

// A ring spreads from someone at the moment when they think again.
pub fn paint_ripple(pen: Pen, camera: Camera, at: Position, progress: F64) {
  spread = (progress - pause_begins) / 0.25
  if not (0.0 < spread < 1.0) { return }
  pen.begin_path()
  pen.arc(at.x, at.y, (4.0 + 22.0 * spread) / camera.scale, 0, tau)
  stroke(pen, "rgb(143 227 255 / {1.0 - spread})", 1.5 / camera.scale)
}
