import ../country/atlas { atlas }
import ../country/people { world }
import ../rules/ground { Point, point }
import ../testing/aims { aim_near_home, aims_from, night_at }
import ../testing/wishers { wishers }

fn spot_of(position: Position) -> Point {
  point(position.x.to_int_clamped(-99999, 99999), position.y.to_int_clamped(-99999, 99999))
}

test "everyone walks from where they were to where they'll be, and turns only in the light" (
  hour: u8,
  choice: (i8, i8),
) {
  night = night_at(Int(hour) % 8)
  aim = aim_near_home(night.hour(), choice)
  later = night.after([aim], world.roads)

  for walker in scene_of(night, later, world.roads).walkers {
    expect spot_of(walker.position(0.0)) == world.roads.at(night.lives[walker.id].now.place)
    expect spot_of(walker.position(1.0)) == world.roads.at(later.lives[walker.id].now.place)
    expect walker.has_turned_by(1.0) == (later.lives[walker.id].turns.size > 0)
    for i in 1..walker.route.size {
      (from, to) = (walker.route[i - 1], walker.route[i])
      expect from.back == to.id or to.back == from.id
    }

    if walker.turn is not none {
      expect night.height().light_on(aim).falls_on(spot_of(walker.position(0.45)))
    }
  }
}

test "a window is lit just when somebody who lives there is awake behind it" (hour: u8) {
  night = night_at(Int(hour) % 9)
  up = night.lives.filter(life => {
    step = world.roads.steps[life.now.place]
    is_at_home = step.is_indoors and step.at.distance(atlas.houses[life.person.home.house].at) < 100
    is_at_home and life.now.doing != :asleep
  })

  expect Set.of(scene_of(night, none, world.roads).lit_houses)
    == Set.of(up.map(life => life.person.home.house))
}

test "the dotted lines are just the footsteps out of doors that people mean to take" {
  for hour in 0..8 {
    night = world.moonrise.after(List.filled(hour, point(0, 135)), world.roads)
    meant = night.lives.flat_map(life => life.path(hour, world.roads))
    scene = scene_of(night, none, world.roads)
    expect Set.of(scene.footsteps.map(step => step.id))
      == Set.of(meant.filter(step => not step.is_indoors).map(step => step.id))

    // What will be on the table in the morning isn't given away.
    expect scene.tokens.is_empty()
  }
}

test "just those who are wishing have a sign, until the light turns them" (choices: [(i8, i8); 8]) {
  aims = aims_from(choices)
  all = wishers(aims)
  var night = copy world.moonrise
  for hour, aim in aims {
    later = night.after([aim], world.roads)
    walkers = scene_of(night, later, world.roads).walkers
    for progress in [0.0, 1.0] {
      shown = walkers.filter_map(it => it.wish_at(progress).map(wish => (it.id, wish == :light)))
      wishing = all.filter(it => it.is_wishing(hour) and (progress == 0.0 or it.lit != hour))
      expect shown == wishing.map(it => (it.id, it.trade.wants_light))
    }

    night = later
  }
}
