// A few strokes from which everything else is painted.
import browser
import math { tau }
import ../rules/ground { Point }
import ./camera { Camera }

pub type Pen = CanvasRenderingContext2D

// Until the next `restore`, the pen works in units of the ground.
pub fn enter_ground(pen: Pen, camera: Camera) {
  pen.save()
  pen.translate(camera.width / 2.0, camera.height / 2.0)
  pen.scale(camera.scale, camera.scale)
  pen.translate(-camera.x, -camera.y)
  pen.line_cap = :round
  pen.line_join = :round
}

// Paints something whose own origin is at this spot.
pub fn at(pen: Pen, spot: Point, paint: fn()) {
  pen.save()
  pen.translate(spot.x, spot.y)
  paint()
  pen.restore()
}

pub fn box(pen: Pen, color: Str, x: F64, y: F64, width: F64, height: F64) {
  pen.fill_style = color
  pen.fill_rect(x, y, width, height)
}

pub fn oval(pen: Pen, color: Str, x: F64, y: F64, across: F64, down: F64) {
  pen.fill_style = color
  pen.begin_path()
  pen.ellipse(x, y, across, down, 0, 0, tau)
  pen.fill()
}

pub fn disc(pen: Pen, color: Str, x: F64, y: F64, radius: F64) {
  oval(pen, color, x, y, radius, radius)
}

// Adds a circle to the pen's path, so that many can be filled at once.
pub fn add_circle(pen: Pen, x: F64, y: F64, radius: F64) {
  pen.move_to(x + radius, y)
  pen.arc(x, y, radius, 0, tau)
}

pub fn add_line(pen: Pen, line: [Point]) {
  pen.move_to(line[0].x, line[0].y)
  for spot in line[1..] { pen.line_to(spot.x, spot.y) }
}

fn trace(pen: Pen, corners: [F64]) {
  pen.begin_path()
  for i in 0..corners.size by 2 { pen.line_to(corners[i], corners[i + 1]) }
}

// The corners are given as x, y, x, y and so on.
pub fn shape(pen: Pen, color: Str, corners: [F64]) {
  trace(pen, corners)
  pen.fill_style = color
  pen.fill()
}

pub fn line(pen: Pen, color: Str, width: F64, corners: [F64]) {
  trace(pen, corners)
  stroke(pen, color, width)
}

pub fn stroke(pen: Pen, color: Str, width: F64) {
  pen.stroke_style = color
  pen.line_width = width
  pen.stroke()
}

// A round light that fades to nothing. `rgb` is three numbers, such as "255 200 120".
pub fn glow(pen: Pen, rgb: Str, strength: F64, x: F64, y: F64, radius: F64) {
  fade = pen.create_radial_gradient(x, y, 0, x, y, radius)
  fade.add_color_stop(0, "rgb({rgb} / {strength})")
  fade.add_color_stop(0.45, "rgb({rgb} / {strength * 0.38})")
  fade.add_color_stop(1, "rgb({rgb} / 0)")
  pen.fill_style = fade
  pen.fill_rect(x - radius, y - radius, 2.0 * radius, 2.0 * radius)
}
