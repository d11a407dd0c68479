// Whose endings are told at moonset, and which of the moon's choices led to each.
import ./family { Tolley }
import ./ground { Light }
import ./held { Detail, Held }
import ./hours { Hour }
import ./life { Turn }
import ./night { Night }

// A choice that the moon made, how many people it turned, and what it meant to one of them.
pub data Cause { hour: Hour, light: Light, turned: Int, why: Text }

// `kept` is what they meant to do, and is there only if they never changed their plan.
pub data Ending { key detail: Detail, causes: List<Cause>, kept: Text?, scene: Text }

// The Tolleys, in the order in which their endings are told.
const in_order: List<Tolley> = [:joss, :nan, :ida, :kit]

spec fn is_cause_of(cause: Cause, turn: Turn, night: Night) -> Bool {
  cause.hour == turn.hour
    and cause.why == turn.why
    and night.past.get(turn.hour)?.light == cause.light
    and cause.turned == night.lives.count(life => life.turns.any(it => it.hour == turn.hour))
}

// The kitchen is close, so all four are seen. The neighbours are seen only if they were held.
pub fn endings_of(night: Night, held: Held) -> List<Ending> {
  claim every it in result { it.scene == night.lives[it.detail.owner].now.closely }

  // There is one for each Tolley and each held detail, and none until the moon has come down.
  claim every detail: Detail {
    is_told =
      night.past.size == 8 and (detail is :bell | :jar | :ticket | :ribbon or held.has(detail))
    result.any(it => it.detail == detail) == is_told
  }

  claim every j in 0..result.size {
    every i in 0..j { result[i].detail != result[j].detail }
  }

  // Each turn has its cause, in order, and only someone who never turned is said to have kept a
  // plan.
  claim every it in result {
    turns = night.lives[it.detail.owner].turns
    it.causes.size == turns.size
      and (every i, turn in turns { is_cause_of(it.causes[i], turn, night) })
      and (it.kept is none) == (turns.size > 0)
  }

  // The moon is never blamed for a light that didn't reach them.
  claim every it in result {
    every i, cause in it.causes {
      step = night.lives[it.detail.owner].turns[i].step
      cause.light.covers(step.at) and not step.is_indoors
    }
  }

  if not night.is_over() { return [] }
  neighbours = held.details.filter(detail => not family.has_detail(detail))
  (in_order.map(it => it.detail) + neighbours).map(detail => ending(night, detail))
}

fn ending(night: Night, detail: Detail) -> Ending {
  life = night.lives[detail.owner]
  Ending {
    detail,
    causes: life.turns.map(turn => cause_of(turn, night)),
    kept: if life.turns.is_empty() { life.plan.purpose } else { none },
    scene: life.now.closely,
  }
}

fn cause_of(turn: Turn, night: Night) -> Cause {
  light = night.past[turn.hour].light else panic("only light can turn someone")
  Cause { hour: turn.hour, light, turned: night.count_turned(turn.hour), why: turn.why }
}
