import ./ground { point }

// A road runs east to a fork at (20, 0), and then north to a house or south to a field.
fn forked() -> (Roads, StepId, StepId) {
  var roads = Roads(point(0, 0))
  fork = roads.lay(0, point(20, 0), 10)
  door = roads.lay(fork, point(20, -10), 10)
  bed = roads.lay(door, point(20, -15), 10, is_indoors: true)
  field = roads.lay(fork, point(20, 20), 10)
  (roads, bed, field)
}

test "a path goes by the fork, and no further back" {
  (roads, bed, field) = forked()
  expect roads.path(bed, field).map(step => step.at.y) == [-15, -10, 0, 10, 20]
  expect roads.path(field, 0).map(step => step.at.x) == [20, 20, 20, 10, 0]
  expect roads.path(field, field).map(step => step.at) == [point(20, 20)]
}

test "the light reaches a doorstep, but not the bed behind it" {
  (roads, bed, field) = forked()
  light = Light { center: point(20, -15), radius: 6 }
  expect roads.path(bed, field).map(step => step.is_lit_by(light))
    == [false, true, false, false, false]
}

test "a path has both its ends, no jumps and no repeats" (branches: List<u8>, a: u8, b: u8) {
  var roads = Roads(point(0, 0))
  for i, branch in branches {
    _ = roads.lay(Int(branch) % roads.steps.size, point(i, branch), 90)
  }

  (from, to) = (Int(a) % roads.steps.size, Int(b) % roads.steps.size)

  path = roads.path(from, to)
  expect path[0].id == from and path[path.size - 1].id == to
  expect Set.of(path.map(step => step.id)).size == path.size
  for i in 1..path.size {
    expect path[i].back == path[i - 1].id or path[i - 1].back == path[i].id
  }
}
