// A rectangle on the canvas, in pixels.

// `x` and `y` are its middle.
pub data Patch { x: F64, y: F64, width: F64, height: F64 }

// Whether less than `clearance` lies between them.
pub fn Patch.touches(self, other: Patch, clearance: F64) -> Bool {
  (@x - other.x).abs() < (@width + other.width) / 2.0 + clearance
    and (@y - other.y).abs() < (@height + other.height) / 2.0 + clearance
}

pub fn Patch.is_within(self, margin: F64, x: F64, y: F64) -> Bool {
  (y - @y).abs() < @height / 2.0 + margin and (x - @x).abs() < @width / 2.0 + margin
}

pub fn Patch.gap_to(self, x: F64, y: F64) -> F64 {
  (across, down) =
    (max((x - @x).abs() - @width / 2.0, 0.0), max((y - @y).abs() - @height / 2.0, 0.0))
  (across * across + down * down).sqrt()
}
