// Measures names and paints them, where name_layout.stet has put them. They're painted in pixels,
// so they stay the same size at any height.
import browser
import ../rules/hours { Height }
import ./brush { Pen }
import ./camera { Camera, altitude_of }
import ./patch { Patch }

pub data Name { text: Text, patch: Patch }

const serif = `"Iowan Old Style", "Palatino Linotype", Palatino, Georgia, "Liberation Serif", serif`
pub const outline = "rgb(9 13 36 / 0.75)"
const outline_width = 4.0

pub fn letter_size(camera: Camera) -> F64 {
  if camera.sight() < 250.0 { 12.0 } else { 16.0 }
}

// How far below the middle of a name its letters stand.
pub fn baseline_of(camera: Camera) -> F64 { letter_size(camera) / 4.0 }

pub fn choose_font(pen: Pen, camera: Camera) {
  pen.font = "italic {letter_size(camera)}px {serif}"
  pen.text_align = :center
}

// This allows for the outline, and for an italic letter that leans out of the word.
pub fn width_of(pen: Pen, text: Str) -> F64 { pen.measure_text(text).width + outline_width + 2.0 }

pub fn write(pen: Pen, camera: Camera, written: [Name], color: Str) {
  pen.line_join = :round
  pen.line_width = outline_width
  pen.stroke_style = outline
  pen.fill_style = color
  for name in written {
    baseline = name.patch.y + baseline_of(camera)
    pen.stroke_text(name.text, name.patch.x, baseline)
    pen.fill_text(name.text, name.patch.x, baseline)
  }
}

// The names of places come up as the moon arrives at a height.
pub fn paint_places(pen: Pen, camera: Camera, written: [Name], height: Height, altitude: F64) {
  pen.save()
  pen.global_alpha = (1.0 - 5.0 * (altitude - altitude_of(height)).abs()).clamp(0.0, 1.0)
  write(pen, camera, written, "#d5def5")
  pen.restore()
}
