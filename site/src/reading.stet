// How far the reader has got.
import ./country/people { world }
import ./rules/ground { Point }
import ./rules/held { Held }
import ./rules/telling { tell }

var aims = List<Point?>()

pub live night = world.moonrise.after(@aims, world.roads)
pub live telling = tell(@night, Held())

pub fn pass_hour() { @aims.push(none) }
