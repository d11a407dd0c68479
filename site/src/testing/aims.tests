// The ways for a test to say where the light fell, and the night that comes of it.
import ../country/people { world }
import ../country/spots { spots_at }
import ../rules/ground { Point, point }
import ../rules/hours { Hour, height_at }
import ../rules/night { Night }

// An aim for each hour before this one. The clouds stayed shut in the hours that `aims` leaves out.
pub fn aims_before(hour: Hour, aims: [Point?]) -> List<Point?> {
  List.filled_by(hour, i => aims.get(i) else none)
}

// The night as an hour strikes. With no aims, the clouds have been shut all along.
pub fn night_at(hour: Hour, aims: [Point?] = []) -> Night {
  world.moonrise.after(aims_before(hour, aims), world.roads)
}

// The place that the page offers by this name in this hour, or none for "nowhere".
pub fn aim_named(hour: Hour, place: Str) -> Point? {
  if place == "nowhere" { return none }
  spot = spots_at(height_at(hour)).first_where(it => it.name == place) else panic("no such spot")
  spot.at
}

// A night's eight aims, with the light on these places in these hours, and the clouds shut
// otherwise.
pub fn aims_at(lights: [(Int, Str)]) -> List<Point?> {
  var aims: List<Point?> = List.filled(8, none)
  for (hour, place) in lights { aims[hour] = aim_named(hour, place) }
  aims
}

// The aims that were taken in a night.
pub fn aims_of(night: Night) -> List<Point?> {
  night.past.map(it => it.light.map(beam => beam.center))
}

// A generated choice is so far east and south, in two-hundredths of what the moon can see.
fn aim_around(center: Point, hour: Hour, choice: (i8, i8)) -> Point {
  sight = height_at(hour).sight
  center.moved(Int(choice.0) * sight / 200, Int(choice.1) * sight / 200)
}

// A generated night, for most tests. Its light falls around the middle of each hour's picture, and
// the clouds stay shut in one hour in four.
pub fn aims_from(choices: [(i8, i8); 8]) -> List<Point?> {
  List.filled_by(8, hour => {
    aim = aim_around(height_at(hour).middle(), hour, choices[hour])
    if Int(choices[hour].0).floor_mod(4) == 3 { none } else { some(aim) }
  })
}

// One generated aim, for a test that needs light. It falls around the kitchen, where the tales are.
pub fn aim_near_home(hour: Hour, choice: (i8, i8)) -> Point {
  aim_around(point(0, 0), hour, choice)
}
