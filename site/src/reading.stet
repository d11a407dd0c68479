// How far the reader has got, and what they are about to choose.
import storage
import ./country/people { world }
import ./rules/bookmark { Bookmark }
import ./rules/ground { Point }
import ./rules/held { Detail }
import ./rules/night { Night }
import ./rules/telling { held_in_light, tell }

// How long the people take to walk an hour's paths.
pub const hour_length = 4s

// If another tab turns the page, this one follows it.
live bookmark = storage.slot("bookmark", Bookmark(), on.outside_change: forget_this_hour())

// Where the clouds are to part this hour.
pub var aim: Point? = none

// The night an hour later, while this hour is being played out.
pub var coming: Night? = none

live aims = @bookmark.value.aims
pub live held = @bookmark.value.held
pub live night = world.moonrise.after(@aims, world.roads)
pub live telling = tell(@night, @held)
pub live light = @night.light_on(@aim)
pub live reached = @night.count_reached(@light, world.roads)
pub live held_reached = held_in_light(@night, @held, @light, world.roads)
pub live is_choosing = @coming is none and not @night.is_over()

// The night as it was when an earlier hour struck.
pub fn night_at(hour: Int) -> Night {
  world.moonrise.after(@aims[..min(hour, @aims.size)], world.roads)
}

pub fn aim_at(spot: Point?) {
  if @is_choosing { @aim = @night.light_on(spot).map(beam => beam.center) }
}

pub fn toggle(detail: Detail) {
  if @is_choosing { @bookmark.change(it => it.toggle(detail)) }
}

pub action pass_hour() {
  skip if running

  if not @is_choosing { return }
  (earlier, chosen) = (@aims, @aim)
  @coming = @night.after([chosen], world.roads)
  await sleep(hour_length)
  @bookmark.change(it => it.pass_hour(earlier, chosen))
  @aim = none
  @coming = none
  Window.focus("hour")
}

fn forget_this_hour() {
  pass_hour.stop()
  @aim = none
  @coming = none
}

pub fn start_over() {
  forget_this_hour()
  @bookmark.set(Bookmark())
  Window.focus("hour")
}
