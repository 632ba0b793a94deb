// Finding the way from one spot to another.
import ./arena { Arena, Direction, DoorId, RoomId, Spot, Step, arena_height, arena_width }

// The doors that a route can't use, and the rooms that it can't set foot in.
pub data Obstacles { doors: List<DoorId> = [], rooms: List<RoomId> = [] }

pub fn Obstacles.allow(self, step: Step) -> Bool {
  not @rooms.has(step.room) and not (step.door is some(door) and @doors.has(door))
}

// The fewest steps that lead from `start` to `goal`, or none if the obstacles leave no way.
pub fn shortest(plan: Arena, start: Spot, goal: Spot, obstacles: Obstacles) -> List<Step>? {
  claim if result is some(steps) {
    every step in steps { obstacles.allow(step) }
  }

  // A breadth-first search, in which each visit remembers the one that it came from.
  var visits: List<Visit> = [
    Visit { step: Step { to: start, room: plan.room_at(start), door: none }, from: none },
  ]
  var is_seen = [false; arena_width * arena_height], at = 0
  is_seen[start.index()] = true
  while at < visits.size {
    invariant every visit in visits { visit.from is none or obstacles.allow(visit.step) }

    spot = visits[at].step.to
    if spot == goal { return steps_to(visits, at) }
    for direction in Direction.all {
      step = plan.step(spot, direction) else continue
      if is_seen[step.to.index()] or not obstacles.allow(step) { continue }
      is_seen[step.to.index()] = true
      visits.push(Visit { step, from: at })
    }

    at += 1
  }

  none
}

data Visit { step: Step, from: Size? }

fn steps_to(visits: [Visit], last: Size) -> List<Step> {
  claim every step in result {
    any visit in visits { visit.from is not none and visit.step == step }
  }

  var steps = List<Step>(), at = last
  while visits[at].from is some(from) {
    steps.push(visits[at].step)
    at = from
  }

  steps.reversed()
}
