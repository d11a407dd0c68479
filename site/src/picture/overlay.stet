// Paints one frame of all that lies over the land, from the clouds up.
import browser
import ../rules/family { Tolley }
import ../rules/hours { height_at, moonset }
import ./brush { Pen }
import ./camera { Camera, ease }
import ./colors
import ./crowd
import ./figures
import ./frame { Frame, Motion }
import ./garden
import ./kitchen
import ./markers
import ./name_layout
import ./name_painting
import ./sky

pub fn paint(pen: Pen, camera: Camera, clouds: CanvasPattern, frame: Frame) {
  // This is 1 while the moon is low enough to see faces, and fades as she leaves.
  closeness = 1.0 - ease((frame.motion.altitude - 0.15) / 0.35)
  name_painting.choose_font(pen, camera)
  layout = name_layout.lay_out(camera, frame, text => name_painting.width_of(pen, text))
  paint_sky(pen, camera, clouds, frame)

  brush.enter_ground(pen, camera)
  crowd.paint_windows(pen, camera, frame.scene)
  pen.global_alpha = 1.0 - frame.motion.progress
  markers.paint_paths(pen, camera, frame.scene, frame.held)
  crowd.paint_footsteps(pen, camera, frame.scene, frame.light)
  pen.restore()

  name_painting.paint_places(
    pen,
    camera,
    layout.places,
    height_at(frame.hour),
    frame.motion.altitude,
  )
  paint_people(pen, camera, frame, closeness)
  if gap_of(camera, frame.motion) is some(gap) { sky.paint_rim(pen, gap) }
  if closeness == 1.0 and frame.motion.progress == 0.0 {
    name_painting.write(pen, camera, layout.family, "#ffe9bd")
  }

  sky.paint_edges(pen, camera)
  for marker in layout.markers { markers.paint_sign(pen, marker) }
  name_painting.write(pen, camera, layout.held, colors.held)
}

// Whoever is held is painted last, over anyone who shares their spot.
fn paint_people(pen: Pen, camera: Camera, frame: Frame, closeness: F64) {
  brush.enter_ground(pen, camera)
  for is_held in [false, true] {
    for walker in frame.scene.walkers {
      if frame.held.any(detail => detail.owner == walker.id) != is_held { continue }
      pen.global_alpha = if walker.is_tolley { 1.0 - closeness } else { 1.0 }
      crowd.paint_walker(pen, camera, walker, frame.motion.progress)
    }
  }

  pen.global_alpha = closeness
  if closeness > 0.0 { paint_kitchen(pen, camera, frame) }
  pen.restore()
}

fn paint_kitchen(pen: Pen, camera: Camera, frame: Frame) {
  progress = frame.motion.progress
  kitchen.paint_room(pen, frame.hour, frame.motion.seconds, frame.scene.tokens)
  for errand in frame.scene.at_the_door { garden.paint_thing(pen, errand) }
  for tolley in Tolley.all {
    walker = frame.scene.walkers[tolley.id()]
    at = walker.position(progress)
    if walker.turn is not none { crowd.paint_ripple(pen, camera, at, progress) }
    pen.save()
    pen.translate(at.x, at.y)
    if at.faces_west { pen.scale(-1, 1) }
    figures.tolley(pen, tolley, crowd.stride_of(at, progress), frame.scene.tokens)
    if frame.hour == 0 { figures.detail(pen, tolley) }
    pen.restore()
  }

  for token in frame.scene.tokens { kitchen.paint_token(pen, token) }
}

fn paint_sky(pen: Pen, camera: Camera, clouds: CanvasPattern, frame: Frame) {
  motion = frame.motion
  sky.paint_dark(
    pen,
    camera,
    if frame.hour == moonset { max(1.0 - motion.altitude, 0.0) } else { 0.0 },
  )
  sky.paint_clouds(pen, camera, clouds, motion.seconds)
  if gap_of(camera, motion) is some(gap) { sky.paint_gap(pen, gap, 1.0 - F64(frame.hour) / 4.0) }
}

fn gap_of(camera: Camera, motion: Motion) -> sky.Gap? {
  light = try motion.gap
  (x, y) = (camera.left_of(light.center), camera.top_of(light.center))
  sky.Gap { x, y, radius: F64(light.radius) * camera.scale, openness: motion.openness }
}
