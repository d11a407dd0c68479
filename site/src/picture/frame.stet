// One frame of all that lies over the land, from the clouds up.
import browser
import ../rules/ground { Light }
import ../rules/hours { Hour, height_at, moonset }
import ./brush { Pen }
import ./camera { Camera }
import ./crowd
import ./labels
import ./scene { Scene }
import ./sky

// The things that glide from one frame to the next.
pub data Motion {
  // This trails behind the hour. See `Camera.new`.
  altitude: F64,
  seconds: F64 = 0.0,
  // The latest light, which stays where it was while the gap closes.
  gap: Light? = none,
  openness: F64 = 0.0,
  // How much of the hour has gone by.
  progress: F64 = 0.0,
}

pub data Frame { hour: Hour, scene: read Scene, light: Light?, motion: Motion }

pub fn paint(pen: Pen, camera: Camera, clouds: CanvasPattern, frame: Frame) {
  paint_sky(pen, camera, clouds, frame)

  brush.enter_ground(pen, camera)
  crowd.paint_windows(pen, camera, frame.scene)
  pen.global_alpha = 1.0 - frame.motion.progress
  crowd.paint_footsteps(pen, camera, frame.scene, frame.light)
  pen.global_alpha = 1
  for walker in frame.scene.walkers {
    crowd.paint_walker(pen, camera, walker, frame.motion.progress)
  }

  pen.restore()

  labels.paint_places(pen, camera, height_at(frame.hour), frame.motion.altitude)
}

fn paint_sky(pen: Pen, camera: Camera, clouds: CanvasPattern, frame: Frame) {
  motion = frame.motion
  sky.paint_dark(
    pen,
    camera,
    if frame.hour == moonset { max(1.0 - motion.altitude, 0.0) } else { 0.0 },
  )
  sky.paint_clouds(pen, camera, clouds, motion.seconds)
  if motion.gap is some(light) and motion.openness > 0.0 {
    (x, y) = (camera.left_of(light.center), camera.top_of(light.center))
    gap = sky.Gap { x, y, radius: F64(light.radius) * camera.scale, openness: motion.openness }
    sky.paint_gap(pen, gap, 1.0 - F64(frame.hour) / 4.0)
  }
}
