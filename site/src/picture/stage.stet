// The two canvases, and the loop that keeps them painted. The land is only painted when the camera
// moves, and everything that lives or drifts is on the canvas above it.
import browser
import ../reading
import ../rules/ground { Light }
import ../rules/hours { moonset }
import ./brush { Pen }
import ./camera { Camera, mix }
import ./land
import ./sky

const seconds_to_climb = 2.4

// Where the picture has got to, which trails behind the hour. See `Camera.new`.
var altitude = F64(Int(reading.night.height()))

var is_dragging = false

// The things that glide from frame to frame.
data Motion { seconds: F64 = 0.0, light: Light? = none, openness: F64 = 0.0 }

fn is_still() -> Bool { Window.matches_media("(prefers-reduced-motion: reduce)") }

fn approach(value: F64, goal: F64, most: F64) -> F64 {
  if is_still() or (goal - value).abs() <= most {
    goal
  } else {
    value + (goal - value).clamp(-most, most)
  }
}

fn advance(edit motion: Motion, seconds: F64) {
  goal = F64(Int(reading.night.height()))
  @altitude =
    approach(@altitude, goal, seconds / seconds_to_climb * max(1.0, (goal - @altitude).abs()))
  if not is_still() { motion.seconds += seconds }

  // A gap that's closing stays where it was.
  if reading.light is some(light) { motion.light = light }
  motion.openness =
    approach(motion.openness, if reading.light is none { 0.0 } else { 1.0 }, 2.0 * seconds)
}

// Gives the canvas a pixel for each of the screen's, wipes it, and returns a pen for it.
fn fresh_pen(canvas: HTMLCanvasElement, camera: Camera) -> Pen? {
  ratio = min(window.device_pixel_ratio, 2.0)
  width = (camera.width * ratio).to_int_clamped(1, 8192)
  height = (camera.height * ratio).to_int_clamped(1, 8192)
  if canvas.width != width or canvas.height != height {
    canvas.width = width
    canvas.height = height
  }

  pen = try canvas.get_context("2d")
  pen.set_transform(ratio, 0, 0, ratio, 0, 0)
  pen.clear_rect(0, 0, camera.width, camera.height)
  pen
}

fn camera_for(canvas: HTMLCanvasElement) -> Camera {
  Camera(@altitude, F64(canvas.client_width), F64(canvas.client_height))
}

fn keep_land(canvas: HTMLCanvasElement) {
  var painted: (Camera, F64)? = none
  loop {
    _ = await Window.next_frame()
    camera = camera_for(canvas)
    if painted != (camera, window.device_pixel_ratio) and fresh_pen(canvas, camera) is some(pen) {
      land.paint(pen, camera)
      painted = (camera, window.device_pixel_ratio)
    }
  }
}

fn keep_sky(canvas: HTMLCanvasElement) {
  clouds = sky.make_clouds(canvas.get_context("2d") else return) else return
  var motion = Motion {}
  var last_frame = await Window.next_frame()
  loop {
    camera = camera_for(canvas)
    if fresh_pen(canvas, camera) is some(pen) { paint_sky(pen, camera, clouds, motion) }
    now = await Window.next_frame()
    advance(edit motion, (now - last_frame) / 1000.0)
    last_frame = now
  }
}

fn paint_sky(pen: Pen, camera: Camera, clouds: CanvasPattern, motion: Motion) {
  hour = reading.night.hour()
  sky.paint_dark(pen, camera, if hour == moonset { (1.0 - @altitude).clamp(0.0, 1.0) } else { 0.0 })
  sky.paint_clouds(pen, camera, clouds, motion.seconds)
  if motion.light is some(light) and motion.openness > 0.0 {
    gap = sky.Gap {
      x: camera.left_of(light.center),
      y: camera.top_of(light.center),
      radius: F64(light.radius) * camera.scale,
      openness: motion.openness,
    }

    sky.paint_gap(pen, gap, 1.0 - F64(hour) / 4.0)
  }
}

fn aim(event: PointerEvent) {
  reading.aim_at(Camera(@altitude, event.width, event.height).ground_at(event.x, event.y))
}

pub view Stage() {
  <div class="stage" class.choosing={reading.is_choosing}>
    <canvas id="land" aria-hidden="true" on.mount={await keep_land(element)}></canvas>
    <canvas
      id="sky"
      role="img"
      aria-label="The country, as the moon sees it"
      on.mount={await keep_sky(element)}
      on.pointerdown={
        @is_dragging = event.button == 0
        if @is_dragging { aim(event) }
      }
      on.pointermove={if @is_dragging { aim(event) }}
      on.pointerup={@is_dragging = false}
      on.pointercancel={@is_dragging = false}
    ></canvas>
  </div>
}
