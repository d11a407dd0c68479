// Words on the picture. They're painted in pixels, so they stay the same size at any height.
import browser
import ../country/spots { spots_at }
import ../rules/hours { Height }
import ./brush { Pen }
import ./camera { Camera }

const serif = `"Iowan Old Style", "Palatino Linotype", Palatino, Georgia, "Liberation Serif", serif`
pub const outline = "rgb(9 13 36 / 0.75)"

pub fn write(pen: Pen, camera: Camera, text: Str, color: Str, x: F64, y: F64) {
  pen.font = "italic {if min(camera.width, camera.height) < 500.0 { 12 } else { 16 }}px {serif}"
  pen.text_align = :center
  pen.line_join = :round
  pen.line_width = 4
  pen.stroke_style = outline
  pen.stroke_text(text, x, y)
  pen.fill_style = color
  pen.fill_text(text, x, y)
}

// The names of places come up as the moon arrives at a height. The kitchen needs none.
pub fn paint_places(pen: Pen, camera: Camera, height: Height, altitude: F64) {
  if height == :people { return }
  pen.save()
  pen.global_alpha = (1.0 - 5.0 * (altitude - F64(Int(height))).abs()).clamp(0.0, 1.0)
  for spot in spots_at(height) {
    write(pen, camera, spot.name, "#d5def5", camera.left_of(spot.at), camera.top_of(spot.at) + 24.0)
  }

  pen.restore()
}
