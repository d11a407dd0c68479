// Everywhere that anyone can walk, as footsteps. Each footstep leads back to an earlier one, so the
// roads are a tree, and there is exactly one path between any two places.
import ./ground { Light, Point }

// A footstep's position in the list of them all.
pub type StepId = Int where it >= 0

pub data Step { id: StepId, at: Point, back: StepId, is_indoors: Bool }

// Moonlight doesn't get under a roof.
pub fn Step.is_lit_by(self, light: Light) -> Bool { not @is_indoors and light.falls_on(@at) }

pub type Roads { pub readonly steps: List<Step> }
  claim @steps.size > 0
  claim every i, step in @steps { step.id == i and (i == 0 or step.back < i) }

// The first footstep is number 0, and is out of doors.
pub fn Roads.new(start: Point) -> Roads {
  Roads { steps: [Step { id: 0, at: start, back: 0, is_indoors: false }] }
}

pub fn Roads.at(self, id: StepId) -> Point { @steps[id].at }

// Lays a straight run of footsteps, about `stride` apart, and returns the last of them.
pub fn Roads.lay(
  edit self,
  from: StepId,
  to: Point,
  stride: Int,
  is_indoors: Bool = false,
) -> StepId {
  require from < @steps.size

  start = @at(from)
  count = max(1, start.distance(to).ceil_div(stride))
  var back = from
  for part in 1..=count {
    id = @steps.size
    @steps.push(Step { id, at: start.toward(to, part, count), back, is_indoors })
    back = id
  }

  back
}

// Whether these footsteps go from one place to another along the roads, with no jump and no repeat.
// In a tree, only one list does.
pub spec fn Roads.is_way(self, way: [Step], from: StepId, to: StepId) -> Bool {
  opaque

  way.first()?.id == from
    and way.last()?.id == to
    and way.all(step => @steps.get(step.id) == step)
    and (every i in 1..way.size { way[i].back == way[i - 1].id or way[i - 1].back == way[i].id })
    and are_distinct(way)
}

spec fn are_distinct(steps: [Step]) -> Bool {
  every j in 0..steps.size {
    every i in 0..j { steps[i].id != steps[j].id }
  }
}

// Whether each of these footsteps leads back to the next, and the last of them to `end`.
spec fn leads_back(steps: [Step], end: Step) -> Bool {
  (every i in 1..steps.size { steps[i - 1].back == steps[i].id })
    and (steps.last()?.back else end.id) == end.id
}

// Every footstep from one place to another, including both. For someone who stays where they are,
// it's the one that they stand on.
pub fn Roads.path(self, from: StepId, to: StepId) -> List<Step> {
  claim @is_way(result, from, to)

  var outward = List<Step>(), inward = List<Step>()
  var near = @steps[from], far = @steps[to]

  // The later of two footsteps can't be where their ways join, so that one steps back.
  while near.id != far.id {
    invariant (outward.first() else near).id == from and (inward.first() else far).id == to
    invariant @steps.get(near.id) == near and @steps.get(far.id) == far
    invariant leads_back(outward, near) and leads_back(inward, far)
    invariant every step in outward {
      @steps.get(step.id) == step and step.id > max(near.id, far.id)
    }

    invariant every step in inward {
      @steps.get(step.id) == step and step.id > max(near.id, far.id)
    }

    invariant are_distinct(outward) and are_distinct(inward)
    invariant every a in outward {
      every b in inward { a.id != b.id }
    }

    if near.id > far.id {
      outward.push(near)
      near = @steps[near.back]
    } else {
      inward.push(far)
      far = @steps[far.back]
    }
  }

  outward + [near] + inward.reversed()
}
