// What there is to draw of the people in one hour, worked out from their lives.
import ../rules/doing { Doing }
import ../rules/errand { Errand, Wish }
import ../rules/family
import ../rules/life { Life }
import ../rules/luck
import ../rules/night { Night }
import ../rules/plan { Token }
import ../rules/roads { Roads, Step }
import ../rules/wish { is_wishing, wish_of }
import ./camera { ease, mix }

pub data Walker {
  id: Int,
  is_tolley: Bool,
  has_turned: Bool,
  // What they are wishing for as the hour strikes. The picture isn't told their errand.
  wish: Wish?,
  // How many of those before them are wishing under the same roof.
  wishers_ahead: Int,
  route: List<Step>,
  // The position in the route at which the light changes their mind, if it does.
  turn: Int? = none,
}

pub data Scene {
  walkers: List<Walker>,
  // Every footstep out of doors that somebody means to take this hour.
  footsteps: List<Step>,
  // The houses where somebody is up.
  lit_houses: List<Int>,
  tokens: List<Token>,
  // The errands that have left something outside the kitchen.
  at_the_door: List<Errand>,
}

// `coming` is the same night an hour later, once the light has been chosen.
pub fn scene_of(night: Night, coming: Night?, roads: Roads) -> Scene {
  var walkers = List<Walker>(), footsteps = Map<Int, Step>(), lit_houses = Set<Int>()
  for id, life in night.lives {
    path = life.path(night.hour(), roads)
    for step in path {
      if not step.is_indoors and not night.is_over() { footsteps[step.id] = step }
    }

    if is_up_at_home(life.now.doing) { lit_houses.add(life.person.home.house) }
    walker = Walker {
      id,
      is_tolley: family.has_person(id),
      has_turned: life.turns.size > 0,
      wish: if is_wishing(life, night.hour()) { wish_of(life) } else { none },
      wishers_ahead: if path[0].is_indoors {
        walkers.count(it => it.wish is not none and it.route[0].id == path[0].id)
      } else {
        0
      },
      route: path,
    }

    walkers.push(
      if coming is some(later) {
        walker.turned(later.lives[id], night.hour(), roads)
      } else {
        walker
      }
    )
  }

  tokens = night.lives.flat_map(life => life.plan.tokens).filter(_ => night.is_over())
  Scene {
    walkers,
    footsteps: footsteps.values(),
    lit_houses: lit_houses.keys(),
    tokens,
    at_the_door: luck.at_the_door(night),
  }
}

fn is_up_at_home(doing: Doing) -> Bool {
  not doing.is_outdoors and doing is not :asleep | :visiting | :on_the_train
}

// Someone who changes their plan walks as far as the light, and goes on from there.
fn Walker.turned(self, later: Life, hour: Int, roads: Roads) -> Walker {
  turn = later.turn_in(hour) else return self
  at = @route.find_where(step => step.id == turn.step.id) else panic("a turn is on the path")
  Walker { ..self, route: @route[..at] + roads.path(turn.step.id, later.now.place), turn: at }
}

// The part of the hour that someone spends standing in the light, before they turn.
pub const pause_begins = 0.35
pub const pause_ends = 0.55

// Where a walker is, with `progress` from 0 to 1 through the hour.
pub data Position { x: F64, y: F64, is_indoors: Bool, is_moving: Bool, faces_west: Bool }

pub fn Walker.position(self, progress: F64) -> Position {
  last = F64(@route.size - 1)
  along = if @turn is some(turn) {
    F64(turn) * ease(progress / pause_begins)
      + (last - F64(turn)) * ease((progress - pause_ends) / (1.0 - pause_ends))
  } else {
    last * ease(progress)
  }

  from = @route[along.floor().to_int_clamped(0, @route.size - 1)]
  to = @route[along.ceil().to_int_clamped(0, @route.size - 1)]
  part = along - along.floor()
  Position {
    x: mix(F64(from.at.x), F64(to.at.x), part),
    y: mix(F64(from.at.y), F64(to.at.y), part),
    is_indoors: from.is_indoors and to.is_indoors,
    is_moving: part > 0.0,
    faces_west: if part > 0.0 { to.at.x < from.at.x } else { from.is_indoors and from.at.x > 0 },
  }
}

pub fn Walker.has_turned_by(self, progress: F64) -> Bool {
  @has_turned or (@turn is not none and progress >= pause_begins)
}

// A wish is over once the light has turned them.
pub fn Walker.wish_at(self, progress: F64) -> Wish? {
  if @has_turned_by(progress) { none } else { @wish }
}
