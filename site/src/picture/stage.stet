// The canvas, and the loop that keeps it painted.
import browser
import ../reading
import ./brush { Pen }
import ./camera { Camera }
import ./land

const seconds_to_climb = 2.4

// Where the picture has got to, which trails behind the hour. See `Camera.new`.
var altitude = F64(Int(reading.night.height()))

fn is_still() -> Bool { Window.matches_media("(prefers-reduced-motion: reduce)") }

fn climb(seconds: F64) {
  goal = F64(Int(reading.night.height()))
  most = seconds / seconds_to_climb
  is_there = is_still() or (goal - @altitude).abs() <= most
  @altitude = if is_there { goal } else { @altitude + (goal - @altitude).clamp(-most, most) }
}

// Gives the canvas a pixel for each of the screen's, wipes it, and returns a pen for it.
fn fresh_pen(canvas: HTMLCanvasElement, camera: Camera) -> Pen? {
  ratio = min(window.device_pixel_ratio, 2.0)
  width = (camera.width * ratio).to_int_clamped(1, 8192)
  height = (camera.height * ratio).to_int_clamped(1, 8192)
  if canvas.width != width or canvas.height != height {
    canvas.width = width
    canvas.height = height
  }

  pen = try canvas.get_context("2d")
  pen.set_transform(ratio, 0, 0, ratio, 0, 0)
  pen.clear_rect(0, 0, camera.width, camera.height)
  pen
}

fn animate(ground: HTMLCanvasElement) {
  var painted: Camera? = none
  var last_frame = await Window.next_frame()
  loop {
    camera = Camera(@altitude, F64(ground.client_width), F64(ground.client_height))
    if painted != camera and fresh_pen(ground, camera) is some(pen) {
      land.paint(pen, camera)
      painted = camera
    }

    now = await Window.next_frame()
    climb((now - last_frame) / 1000.0)
    last_frame = now
  }
}

pub view Stage() {
  <div class="stage">
    <canvas id="land" aria-hidden="true" on.mount={await animate(element)}></canvas>
  </div>
}
