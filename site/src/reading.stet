// How far the reader has got.
import ./country/people { world }
import ./rules/ground { Point }

var aims = List<Point?>()

pub live night = world.moonrise.after(@aims, world.roads)

pub fn pass_hour() { @aims.push(none) }
