// Finding the way from one spot to another.
part proofs/route

import ./arena { Arena, Direction, DoorId, RoomId, Spot, Step, arena_height, arena_width }
import ./band { Member }

// The doors that a route can't use, and the rooms that it can't set foot in.
pub data Obstacles { doors: List<DoorId> = [], rooms: List<RoomId> = [] }

pub fn Obstacles.allow(self, step: Step) -> Bool {
  not @rooms.has(step.room) and not (step.door is some(door) and @doors.has(door))
}

// Where someone stands after the first `count` of these steps.
pub spec fn spot_after(start: Spot, steps: [Step], count: Int) -> Spot {
  if 0 < count <= steps.size { steps[count - 1].to } else { start }
}

// The steps can be taken one after another, and end at `goal`.
pub spec fn is_walk(plan: Arena, start: Spot, goal: Spot, steps: [Step]) -> Bool {
  spot_after(start, steps, steps.size) == goal
    and every at, step in steps { plan.is_step(spot_after(start, steps, at), step) }
}

// There's a way that keeps clear of the obstacles, and takes at most `most` steps.
pub spec fn has_way(plan: Arena, from: Spot, goal: Spot, obstacles: Obstacles, most: Int) -> Bool {
  decreases most

  if most < 0 { return false }
  from == goal
    or most > 0 and any step: Step {
      plan.is_step(from, step)
        and obstacles.allow(step)
        and has_way(plan, step.to, goal, obstacles, most - 1)
    }
}

pub spec fn is_shortest(
  plan: Arena,
  start: Spot,
  goal: Spot,
  obstacles: Obstacles,
  steps: [Step],
) -> Bool {
  is_walk(plan, start, goal, steps)
    and (every step in steps { obstacles.allow(step) })
    and not has_way(plan, start, goal, obstacles, steps.size - 1)
}

pub spec fn is_cut_off(plan: Arena, start: Spot, goal: Spot, obstacles: Obstacles) -> Bool {
  every most: Int { not has_way(plan, start, goal, obstacles, most) }
}

// The fewest steps that lead from `start` to `goal`, or none if the obstacles leave no way.
pub fn shortest(plan: Arena, start: Spot, goal: Spot, obstacles: Obstacles) -> List<Step>? {
  claim if result is some(steps) { is_shortest(plan, start, goal, obstacles, steps) }
  claim if result is none { is_cut_off(plan, start, goal, obstacles) }

  // A breadth-first search, in which each visit remembers the one that it came from.
  first = Step { to: start, room: plan.room_at(start), door: none }
  var visits: List<Visit> = [Visit { step: first, from: none, distance: 0 }]
  var is_seen = [false; arena_width * arena_height], at = 0
  is_seen[start.index()] = true
  while at < visits.size {
    // Each visit can be reached in its distance, and the nearer ones are followed first.
    invariant is_tree(plan, start, obstacles, visits)
    invariant is_searched(plan, goal, obstacles, visits, at) and is_marked(visits, is_seen)

    (spot, distance) = (visits[at].step.to, visits[at].distance)
    if spot == goal {
      proof nothing_is_nearer(plan, goal, obstacles, visits, at, 0, distance - 1)
      return steps_to(visits, at)
    }

    for tried, direction in Direction.all {
      invariant is_tree(plan, start, obstacles, visits)
      invariant is_searched(plan, goal, obstacles, visits, at) and is_marked(visits, is_seen)
      invariant every way in 0..tried {
        every step: Step {
          if plan.leads(spot, Direction.all[way], step) and obstacles.allow(step) {
            is_visited(visits, step.to, distance + 1)
          }
        }
      }

      step = plan.step(spot, direction) else continue
      if is_seen[step.to.index()] or not obstacles.allow(step) { continue }
      is_seen[step.to.index()] = true
      visits.push(Visit { step, from: at, distance: distance + 1 })
    }

    at += 1
  }

  prove every most: Int { not has_way(plan, start, goal, obstacles, most) } by {
    nothing_is_nearer(plan, goal, obstacles, visits, at, 0, most)
  }

  none
}

data Visit { step: Step, from: Size?, distance: Size }

fn steps_to(visits: [Visit], last: Size) -> List<Step> {
  proved require last < visits.size and is_linked(visits)

  claim result.size == visits[last].distance
  claim spot_after(visits[0].step.to, result, result.size) == visits[last].step.to
  claim every at, step in result {
    is_link(visits, spot_after(visits[0].step.to, result, at), step)
  }

  var steps = List<Step>(), at = last
  while visits[at].from is some(from) {
    invariant at < visits.size and steps.size + visits[at].distance == visits[last].distance
    invariant (if steps.is_empty() { visits[at].step.to } else { steps[0].to })
      == visits[last].step.to
    invariant every i, step in steps {
      is_link(visits, if i + 1 < steps.size { steps[i + 1].to } else { visits[at].step.to }, step)
    }

    steps.push(visits[at].step)
    at = from
  }

  steps.reversed()
}
