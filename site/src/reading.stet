// How far the reader has got, and what they are about to choose.
import storage
import ./country/people { world }
import ./rules/bookmark { Bookmark }
import ./rules/ground { Point }
import ./rules/held { Detail }
import ./rules/night { Night }
import ./rules/telling { held_in_light, tell }
import ./rules/wish { wishing_in_light }

// How long the people take to walk an hour's paths.
pub const hour_length = 4s

// If another tab turns the page, this one follows it.
live bookmark = storage.slot("bookmark", Bookmark(), on.outside_change: forget_this_hour())

// Where the clouds are to part this hour.
pub var aim: Point? = none

// A choice is saved as soon as it's made. While its hour is being played out, the page stays at
// this earlier place.
var leaving: Bookmark? = none

live place = @leaving else @bookmark.value
live aims = @place.aims
pub live held = @place.held
pub live offered = Detail.all.filter(detail => @place.offers(detail))
pub live night = world.moonrise.after(@aims, world.roads)

// The night an hour later, while this hour is being played out.
pub live coming: Night? = if @leaving is none { none } else { @night.after([@aim], world.roads) }

pub live telling = tell(@night, @held)
pub live light = @night.light_on(@aim)
pub live reached = @night.count_reached(@light, world.roads)
pub live held_reached = held_in_light(@night, @held, @light, world.roads)
pub live wishing_reached = wishing_in_light(@night, @light, world.roads)
pub live is_choosing = @coming is none and not @night.is_over()

// The night as it was when an earlier hour struck.
pub fn night_at(hour: Int) -> Night { world.moonrise.after(@aims[..hour], world.roads) }

pub fn aim_at(spot: Point?) {
  if @is_choosing { @aim = @night.light_on(spot).map(beam => beam.center) }
}

pub fn toggle(detail: Detail) {
  if @is_choosing { @bookmark.change(it => it.toggle(detail)) }
}

pub fn go_onward() {
  if not @is_choosing { return }
  (earlier, chosen) = (copy @place, @aim)
  @bookmark.change(it => it.pass_hour(earlier.aims, chosen))

  // If another tab had already chosen otherwise, there is no hour to play out.
  if @bookmark.value.aims == earlier.aims + [chosen] {
    play_out(earlier, chosen)
  } else {
    Window.focus("hour")
  }
}

action play_out(earlier: Bookmark, chosen: Point?) {
  restart if running

  @leaving = earlier
  @aim = chosen
  await sleep(hour_length)
  @leaving = none
  @aim = none
  Window.focus("hour")
}

fn forget_this_hour() {
  play_out.stop()
  @aim = none
  @leaving = none
}

pub fn rise_again() {
  @bookmark.change(it => it.rise_again())
  Window.focus("hour")
}

// This forgets a night however far it has got, so the reader has to be asked first.
pub fn start_over() {
  forget_this_hour()
  @bookmark.set(Bookmark())
  Window.focus("hour")
}
