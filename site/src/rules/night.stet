// Everybody's night, an hour at a time.
import ./ground { Light, Point }
import ./hours { Height, Hour, height_at, moonset }
import ./life { Life, Turn, is_reached, keeps_plan, takes_turn }
import ./roads { Roads }
import ./wish {
  counts_wishes_reached, is_wishing, settled_by_light, settles_once, wants_dark, wants_light,
}

// One of the moon's choices, with how many paths its light reached.
pub data Shining { light: Light?, reached: Int }

pub type Night { pub readonly lives: List<Life>, pub readonly past: List<Shining> }
  claim @past.size <= moonset
  // Each hour's light was the size for that hour's height.
  claim every hour, shining in @past {
    if shining.light is some(beam) { beam.radius == height_at(hour).light_radius }
  }
  // However a night came about, nobody in it has changed plans in the dark, or under a roof.
  claim every life in @lives {
    every turn in life.turns { was_lit(turn, @past) }
  }
  // Each person's turns are in order, and no two are in the same hour.
  claim every life in @lives {
    every j in 0..life.turns.size {
      every i in 0..j { life.turns[i].hour < life.turns[j].hour }
    }
  }
  // In no hour did more people change their plans than the light is said to have reached.
  claim every hour, shining in @past {
    @lives.count(life => life.turns.any(turn => turn.hour == hour)) <= shining.reached
  }

// Whether a turn was taken in an hour that has passed, out of doors and inside that hour's light.
pub spec fn was_lit(turn: Turn, past: [Shining]) -> Bool {
  0 <= turn.hour < past.size
    and past[turn.hour].light is some(beam)
    and not turn.step.is_indoors
    and beam.covers(turn.step.at)
}

pub fn Night.new(take lives: List<Life>) -> Night {
  require lives.all(life => life.turns.is_empty())
  claim identical(result.lives, lives) and result.past.is_empty()

  Night { lives, past: [] }
}

pub fn Night.hour(self) -> Hour { @past.size }
pub fn Night.height(self) -> Height { height_at(@hour()) }
pub fn Night.is_over(self) -> Bool { @hour() == moonset }

// The light that a choice gives in this hour.
spec fn light_for(aim: Point?, hour: Int) -> Light? {
  spot = try aim
  height_at(hour).light_on(spot)
}

// The light that would fall this hour. With no aim, the clouds stay shut.
pub fn Night.light_on(self, aim: Point?) -> Light? {
  claim result == light_for(aim, @past.size)

  aim.map(spot => @height().light_on(spot))
}

// How many people's paths this hour the light would reach.
pub fn Night.count_reached(self, light: Light?, roads: Roads) -> Int {
  claim result == @lives.count(life => is_reached(life, @hour(), light, roads))

  if light is none { return 0 }
  @lives.count(life => life.is_reached_by(@hour(), light, roads))
}

// Lets an hour go by. Once the moon has set, nothing more happens.
pub fn Night.pass_hour(edit self, aim: Point?, roads: Roads) {
  spec hour = old @hour()
  spec light = old @light_on(aim)
  claim @hour() == min(hour + 1, moonset)
  claim @lives.size == old @lives.size
  claim every i, life in old @lives { identical(@lives[i].person, life.person) }

  claim every i, life in old @lives {
    hour == moonset or identical(@lives[i], life.after(hour, light, roads))
  }

  // People change their plans only when the light reaches their path.
  claim every i, life in old @lives {
    hour == moonset or is_reached(life, hour, light, roads) or keeps_plan(life, @lives[i], hour)
  }

  // And the light does turn those that it reaches, if their story has a turn for that hour.
  claim every i, life in old @lives {
    if hour < moonset
        and is_reached(life, hour, light, roads)
        and life.plan.forks.any(it => it.is_open(hour)) {
      @lives[i].turns.size == life.turns.size + 1
        and takes_turn(life, @lives[i], hour, light, roads)
    }
  }

  // A wish is settled just once, and the wishes that the light settles are those that were
  // forecast.
  claim every i, life in old @lives {
    hour == moonset or settles_once(life, @lives[i], hour, light, roads)
  }

  claim if hour < moonset {
    counts_wishes_reached(settled_by_light(self, hour), old self, light, roads)
  }

  // The record of the hour has the light that fell, and how many paths it reached.
  claim if hour < moonset { @past[hour].light == light }
  claim if hour < moonset {
    @past[hour].reached == (old @lives).count(it => is_reached(it, hour, light, roads))
  }

  // What has happened stays as it was.
  claim @past[..hour] == old @past
  claim if hour == moonset { identical(self, old self) }

  // Nobody's night is disturbed by a moon who keeps the clouds shut.
  claim if aim is none {
    every i, life in old @lives { identical(@lives[i].plan, life.plan) }
  }

  if @is_over() { return }
  beam = @light_on(aim)
  shining = Shining { light: beam, reached: @count_reached(beam, roads) }
  @lives = @lives.map(life => life.after(@hour(), beam, roads))

  // A Night claims that no hour turned more people than it reached. These two steps keep that true.
  // Whoever turned in this hour was reached, and no earlier hour has gained or lost a turn.
  prove every i, life in old @lives {
    if @lives[i].turns.any(turn => turn.hour == hour) { is_reached(life, hour, light, roads) }
  }

  prove every earlier in 0..hour {
    every i, life in old @lives {
      @lives[i].turns.any(turn => turn.hour == earlier)
        == life.turns.any(turn => turn.hour == earlier)
    }
  }

  // These three save a long search for the proof that the light settles the wishes that were
  // forecast. It settles just those of the people who were wishing and were reached, so the counts
  // agree, for light and for the dark.
  prove every i, life in old @lives {
    (@lives[i].turns.first()?.hour == hour and @lives[i].person.errand is not none)
      == (is_wishing(life, hour) and is_reached(life, hour, light, roads))
  }

  prove @lives.count(it => wants_light(it) and it.turns.first()?.hour == hour)
    == (old @lives).count(
      it => wants_light(it) and is_wishing(it, hour) and is_reached(it, hour, light, roads)
    )
  prove @lives.count(it => wants_dark(it) and it.turns.first()?.hour == hour) == (old @lives).count(
    it => wants_dark(it) and is_wishing(it, hour) and is_reached(it, hour, light, roads)
  )

  @past.push(shining)
}

// One life after these choices, of which the first was made in the hour `start`.
spec fn lived(life: Life, start: Hour, aims: [Point?], roads: Roads) -> Life {
  if aims.is_empty() { return life }
  last = aims.size - 1
  earlier = lived(life, start, aims[..last], roads)
  if start + last >= 8 { return earlier }
  earlier.after(start + last, light_for(aims[last], start + last), roads)
}

// The night after each of these choices in turn.
pub fn Night.after(self, aims: [Point?], roads: Roads) -> Night {
  spec start = @past.size
  claim result.past.size == min(start + aims.size, 8) and result.past[..start] == @past
  claim every hour in start..result.past.size {
    result.past[hour].light == light_for(aims[hour - start], hour)
  }

  claim result.lives.size == @lives.size
  claim every i, life in @lives { identical(result.lives[i], lived(life, start, aims, roads)) }

  // Each hour's count is of the paths as they were when that hour struck.
  claim every hour in start..result.past.size {
    result.past[hour].reached == @lives.count(life => {
      then = lived(life, start, aims[..hour - start], roads)
      is_reached(then, hour, result.past[hour].light, roads)
    })
  }

  // Whoever has no turn to show for it is just where they had meant to be, and still means the
  // same.
  claim every i, life in @lives {
    if result.past.size > start and result.lives[i].turns.size == life.turns.size {
      keeps_plan(life, result.lives[i], result.past.size - 1)
    }
  }

  // Shut clouds turn nobody.
  claim if aims.all(aim => aim is none) {
    every i, life in @lives { result.lives[i].turns == life.turns }
  }

  var night = copy self
  for aim in aims {
    invariant if night.past.size == start { identical(night, self) }
    invariant every i, life in @lives { night.lives[i].turns.size >= life.turns.size }
    invariant every i, life in @lives {
      if night.past.size > start and night.lives[i].turns.size == life.turns.size {
        keeps_plan(life, night.lives[i], night.past.size - 1)
      }
    }

    night.pass_hour(aim, roads)
  }

  night
}

// How many people changed their plans during an hour that has passed.
pub fn Night.count_turned(self, hour: Int) -> Int {
  claim result == @lives.count(life => life.turns.any(turn => turn.hour == hour))

  @lives.count(life => life.turn_in(hour) is not none)
}
