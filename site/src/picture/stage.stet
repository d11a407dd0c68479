// The two canvases, and the loop that keeps them painted. The land is only painted when the camera
// moves or the browser's graphics are reset, and everything that lives or drifts is on the canvas
// above it.
import browser
import ../country/people { world }
import ../reading
import ../words/voice
import ./brush { Pen }
import ./camera { Camera, altitude_of }
import ./frame { Frame, Motion }
import ./land
import ./overlay
import ./patch { Patch }
import ./scene { scene_of }
import ./sky

const seconds_to_climb = 2.4

// A page may be read for minutes, so while little moves, few frames are painted.
const resting_gap = 50ms

// The walkers arrive a little before the hour is up.
const seconds_to_walk = 0.9 * F64(reading.hour_length.ms()) / 1000.0

var motion = Motion { altitude: altitude_of(reading.night.height()) }
var is_dragging = false

// What the land was painted for, unless the browser has wiped it since.
var land_painted: (Camera, F64)? = none

live scene = scene_of(reading.night, reading.coming, world.roads)

fn is_still() -> Bool { Window.matches_media("(prefers-reduced-motion: reduce)") }

// Whether nothing is moving but the clouds and the smoke.
fn is_resting() -> Bool {
  @motion.altitude == altitude_of(reading.night.height())
    and @motion.openness == (if reading.light is none { 0.0 } else { 1.0 })
    and reading.coming is none
    and not @is_dragging
}

fn approach(value: F64, goal: F64, most: F64) -> F64 {
  if is_still() or (goal - value).abs() <= most {
    goal
  } else {
    value + (goal - value).clamp(-most, most)
  }
}

fn advance(seconds: F64) {
  goal = altitude_of(reading.night.height())
  climb = seconds / seconds_to_climb * max(1.0, (goal - @motion.altitude).abs())
  is_open = reading.light is not none
  is_passing = reading.coming is not none
  @motion = Motion {
    altitude: approach(@motion.altitude, goal, climb),
    seconds: if is_still() { 0.0 } else { @motion.seconds + seconds },
    gap: if is_open { reading.light } else { @motion.gap },
    openness: approach(@motion.openness, if is_open { 1.0 } else { 0.0 }, 2.0 * seconds),
    progress: if is_passing {
      approach(@motion.progress, 1.0, seconds / seconds_to_walk)
    } else {
      0.0
    },
  }
}

// Gives the canvas a pixel for each of the screen's, wipes it, and returns a pen for it.
fn fresh_pen(canvas: HTMLCanvasElement, camera: Camera) -> Pen? {
  ratio = min(window.device_pixel_ratio, 2.0)
  width = (camera.width * ratio).to_int_clamped(1, 8192)
  height = (camera.height * ratio).to_int_clamped(1, 8192)
  if canvas.width != width or canvas.height != height {
    canvas.width = width
    canvas.height = height
  }

  pen = try canvas.get_context("2d")
  pen.set_transform(ratio, 0, 0, ratio, 0, 0)
  pen.clear_rect(0, 0, camera.width, camera.height)
  pen
}

fn paint_overlay(canvas: HTMLCanvasElement, camera: Camera, clouds: CanvasPattern) {
  pen = fresh_pen(canvas, camera) else return
  overlay.paint(pen, camera, clouds, Frame {
    hour: reading.night.hour(),
    scene: @scene,
    held: reading.held.details,
    light: reading.light,
    motion: @motion,
    dial: dial_over(canvas),
  })
}

// The style sheet decides where the dial is, so it has to be measured.
fn dial_over(canvas: HTMLCanvasElement) -> Patch {
  (dial, whole) =
    (document.element("svg.dial").get_bounding_client_rect(), canvas.get_bounding_client_rect())
  Patch {
    x: dial.x + dial.width / 2.0 - whole.x,
    y: dial.y + dial.height / 2.0 - whole.y,
    width: dial.width,
    height: dial.height,
  }
}

fn animate(sky_canvas: HTMLCanvasElement) {
  land_canvas = document.element("canvas#land")
  land_canvas.on_contextrestored(_ => @land_painted = none)
  clouds = sky.make_clouds(sky_canvas.get_context("2d") else return) else return
  var last_frame = await Window.next_frame()
  loop {
    camera = Camera(@motion.altitude, F64(sky_canvas.client_width), F64(sky_canvas.client_height))
    fit = (camera, window.device_pixel_ratio)
    if @land_painted != fit and fresh_pen(land_canvas, camera) is some(pen) {
      land.paint(pen, camera)
      @land_painted = fit
    }

    paint_overlay(sky_canvas, camera, clouds)
    if is_resting() { await sleep(resting_gap) }
    now = await Window.next_frame()
    advance((now - last_frame) / 1000.0)
    last_frame = now
  }
}

fn aim(event: PointerEvent) {
  reading.aim_at(Camera(@motion.altitude, event.width, event.height).ground_at(event.x, event.y))
}

// An arrow key moves the light by half its radius. If the clouds are shut, it starts in the middle.
fn nudge(event: KeyEvent) {
  if event.alt or event.ctrl or event.meta or reading.night.is_over() { return }
  height = reading.night.height()
  (from, stride) = (reading.aim else height.middle(), height.light_radius / 2)
  reading.aim_at(match event.key {
    "ArrowLeft" => from.moved(-stride, 0)
    "ArrowRight" => from.moved(stride, 0)
    "ArrowUp" => from.moved(0, -stride)
    "ArrowDown" => from.moved(0, stride)
    else => return
  })

  event.prevent_default()

  // Otherwise the same key would go on to `leaf.scroll_by_key`, and scroll the words as well.
  event.stop_propagation()
}

pub view Stage() {
  <div class="stage" class.choosing={reading.is_choosing}>
    <canvas id="land" aria-hidden="true"></canvas>
    <canvas
      id="sky"
      role="img"
      tabindex="0"
      aria-label="{voice.in_sight(reading.night.height())}, as the moon sees it"
      on.mount={await animate(element)}
      on.keydown={nudge(event)}
      on.pointerdown={
        @is_dragging = event.button == 0
        if @is_dragging { aim(event) }
      }
      on.pointermove={if @is_dragging { aim(event) }}
      on.pointerup={@is_dragging = false}
      on.pointercancel={@is_dragging = false}
    ></canvas>
  </div>
}
