// A slow, plain model of the wishes, from the owner's words. It goes by what people mean to do and
// by where the light falls, and looks at no errand, fork or turn.
import ../country/people { world }
import ../rules/ground { Point }
import ../rules/hours { height_at }
import ../rules/life { Life }

// `purpose` is in their plan at moonrise.
pub table Trade | purpose: Str                     | wants_light: Bool {
  mower         | "see if there’s light to mow by" | true
  shepherd      | "look for a stray on the fell"   | true
  dancer        | "walk until sleep comes"         | true
  eel_fisher    | "fish for eels while it’s dark"  | false
  carter        | "lead a cart along the road"     | false
}

// They set out in the hour `from`, and start for home in the hour `home`. `lit` is the first hour
// between those in which the light is on their path.
pub data Wisher { id: Int, trade: Trade, from: Int, home: Int, lit: Int? }

pub fn Wisher.is_wishing(self, hour: Int) -> Bool {
  @from <= hour < @home and hour <= (@lit else 8)
}

pub fn Wisher.got_wish(self) -> Bool { @trade.wants_light == (@lit is not none) }

pub fn wishers(aims: [Point?]) -> List<Wisher> {
  world.moonrise.lives.filter_map(life => wisher(life, aims))
}

fn wisher(life: Life, aims: [Point?]) -> Wisher? {
  trade = try Trade.all.first_where(it => it.purpose == life.plan.purpose)
  places = life.plan.stops.map(stop => stop.place)
  out = List
    .filled_by(9, hour => hour)
    .filter(hour => not world.roads.steps[places[hour]].is_indoors)
  (from, home) = (out[0] - 1, out[out.size - 1])
  for hour in from..min(home, aims.size) {
    light = height_at(hour).light_on(aims[hour] else continue)
    path = world.roads.path(places[hour], places[hour + 1])
    if path.any(step => not step.is_indoors and light.falls_on(step.at)) {
      return Wisher { id: life.person.id, trade, from, home, lit: hour }
    }
  }

  Wisher { id: life.person.id, trade, from, home, lit: none }
}
