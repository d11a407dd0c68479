// What one frame of the picture shows.
import ../rules/ground { Light }
import ../rules/held { Detail }
import ../rules/hours { Hour }
import ./patch { Patch }
import ./scene { Scene }

// The things that glide from one frame to the next.
pub data Motion {
  // This trails behind the hour. See `camera.altitude_of`.
  altitude: F64,
  seconds: F64 = 0.0,
  // The latest light, which stays where it was while the gap closes.
  gap: Light? = none,
  openness: F64 = 0.0,
  // How much of the hour has gone by.
  progress: F64 = 0.0,
}

// `dial` is the part of the canvas that the dial lies over.
pub data Frame {
  hour: Hour,
  scene: read Scene,
  held: List<Detail>,
  light: Light?,
  motion: Motion,
  dial: Patch,
}
