// How far the reader has got, and what they are about to choose.
import ./country/people { world }
import ./rules/ground { Point }
import ./rules/held { Detail, Held }
import ./rules/night { Night }
import ./rules/telling { tell }

// How long the people take to walk an hour's paths.
pub const hour_length = 4s

var aims = List<Point?>()

pub var held = Held()

// Where the clouds are to part this hour.
pub var aim: Point? = none

// The night an hour later, while this hour is being played out.
pub var coming: Night? = none

pub live night = world.moonrise.after(@aims, world.roads)
pub live telling = tell(@night, @held)
pub live light = @night.light_on(@aim)
pub live reached = @night.count_reached(@light, world.roads)
pub live held_reached = @held.details.filter(it => @night.reaches(it.owner, @light, world.roads))
pub live is_choosing = @coming is none and not @night.is_over()

pub fn aim_at(spot: Point?) {
  if @is_choosing { @aim = @night.light_on(spot).map(beam => beam.center) }
}

pub fn toggle(detail: Detail) {
  if @is_choosing { @held.toggle(detail, @night.hour()) }
}

pub action pass_hour() {
  skip if running

  if not @is_choosing { return }
  @coming = @night.after([@aim], world.roads)
  await sleep(hour_length)
  @aims.push(@aim)
  @aim = none
  @coming = none
  Window.focus("hour")
}

pub fn start_over() {
  @aims = []
  @held = Held()
  Window.focus("hour")
}
