// Why the search finds a shortest route, and why that never cuts through a dressing room.
part of route

// Each visit but the first is one step further than an earlier one.
spec fn is_linked(visits: [Visit]) -> Bool {
  visits.size > 0 and every at, visit in visits {
    match visit.from {
      none => at == 0 and visit.distance == 0
      some(from) => from < at and visit.distance == visits[from].distance + 1
    }
  }
}

// Some visit was reached by this step from `spot`.
spec fn is_link(visits: [Visit], spot: Spot, step: Step) -> Bool {
  any visit in visits {
    visit.step == step
      and visit.from is some(from)
      and from < visits.size
      and visits[from].step.to == spot
  }
}

// The visits branch out from `start`, by steps that are allowed.
spec fn is_tree(plan: Arena, start: Spot, obstacles: Obstacles, visits: [Visit]) -> Bool {
  is_linked(visits) and visits[0].step.to == start and every visit in visits {
    visit.step.to.is_on_plan()
      and if visit.from is some(from) {
        from < visits.size
          and plan.is_step(visits[from].step.to, visit.step)
          and obstacles.allow(visit.step)
      } else {
        true
      }
  }
}

spec fn is_visited(visits: [Visit], spot: Spot, most: Int) -> Bool {
  any visit in visits { visit.step.to == spot and visit.distance <= most }
}

spec fn is_marked(visits: [Visit], is_seen: [Bool; arena_width * arena_height]) -> Bool {
  every spot: Spot {
    if spot.is_on_plan() and is_seen[spot.index()] {
      any visit in visits { visit.step.to == spot }
    }
  }
}

// The visits before `done` aren't the goal, and have been followed in every direction. The rest
// wait in order of distance, and differ by one step at most.
spec fn is_searched(
  plan: Arena,
  goal: Spot,
  obstacles: Obstacles,
  visits: [Visit],
  done: Int,
) -> Bool {
  0 <= done <= visits.size
    and (every a in 0..visits.size {
      every b in a..visits.size { visits[a].distance <= visits[b].distance }
    })
    and (done == visits.size
      or every visit in visits { visit.distance <= visits[done].distance + 1 })
    and every at in 0..done {
      visits[at].step.to != goal and every step: Step {
        if plan.is_step(visits[at].step.to, step) and obstacles.allow(step) {
          is_visited(visits, step.to, visits[at].distance + 1)
        }
      }
    }
}

// Any way to the goal has to pass a visit that's still waiting.
proof fn nothing_is_nearer(
  plan: Arena,
  goal: Spot,
  obstacles: Obstacles,
  visits: [Visit],
  done: Int,
  at: Int,
  most: Int,
) {
  require is_searched(plan, goal, obstacles, visits, done) and 0 <= at < visits.size
  decreases most

  claim if has_way(plan, visits[at].step.to, goal, obstacles, most) {
    done < visits.size and visits[done].distance <= visits[at].distance + most
  }

  if most > 0 {
    prove every next in 0..visits.size {
      if has_way(plan, visits[next].step.to, goal, obstacles, most - 1) {
        done < visits.size and visits[done].distance <= visits[next].distance + most - 1
      }
    } by {
      nothing_is_nearer(plan, goal, obstacles, visits, done, next, most - 1)
    }
  }
}

proof fn walk_is_a_way(
  plan: Arena,
  start: Spot,
  goal: Spot,
  obstacles: Obstacles,
  steps: [Step],
  most: Int,
) {
  require is_walk(plan, start, goal, steps) and steps.size <= most
  require every step in steps { obstacles.allow(step) }
  decreases steps.size

  claim has_way(plan, start, goal, obstacles, most)

  if steps.first() is some(step) {
    walk_is_a_way(plan, step.to, goal, obstacles, steps[1..], most - 1)
  }
}

// A walk that starts in a dressing room passes the spot that's outside its door.
proof fn way_out_passes(
  plan: Arena,
  outside: Spot,
  room: RoomId,
  start: Spot,
  goal: Spot,
  obstacles: Obstacles,
  steps: [Step],
  most: Int,
) {
  require plan.has_no_way_through_dressing_rooms() and plan.enters(outside, room)
  require room < plan.rooms.size and plan.rooms[room].purpose is :dressing(_)
  require plan.tile(start) == :floor(room) and plan.tile(goal) != :floor(room)
  require is_walk(plan, start, goal, steps) and steps.size <= most
  require every step in steps { obstacles.allow(step) }
  decreases steps.size

  claim has_way(plan, outside, goal, obstacles, most)

  step = steps[0]
  if step.room == room {
    way_out_passes(plan, outside, room, step.to, goal, obstacles, steps[1..], most)
  } else {
    walk_is_a_way(plan, step.to, goal, obstacles, steps[1..], most)
  }
}

// To go into a dressing room and out again would waste steps.
pub proof fn keeps_out_of_dressing_rooms(
  plan: Arena,
  start: Spot,
  goal: Spot,
  obstacles: Obstacles,
  steps: [Step],
  member: Member,
) {
  require plan.is_sound() and is_shortest(plan, start, goal, obstacles, steps)
  require plan.tile(start) is :floor(room) and plan.admits(member, room)
  require plan.tile(goal) is :floor(room) and plan.admits(member, room)
  decreases steps.size

  claim every step in steps { plan.admits(member, step.room) }

  if steps.first() is some(step) {
    if not plan.admits(member, step.room) {
      way_out_passes(plan, start, step.room, step.to, goal, obstacles, steps[1..], steps.size - 1)
    }

    keeps_out_of_dressing_rooms(plan, step.to, goal, obstacles, steps[1..], member)
  }
}

// A way that's open despite `more` obstacles is open despite `fewer`.
pub proof fn obstacles_never_help(
  plan: Arena,
  from: Spot,
  goal: Spot,
  fewer: Obstacles,
  more: Obstacles,
  most: Int,
) {
  require every step: Step {
    if more.allow(step) { fewer.allow(step) }
  }

  decreases most

  claim if has_way(plan, from, goal, more, most) { has_way(plan, from, goal, fewer, most) }

  if most > 0 {
    prove every next: Spot {
      if has_way(plan, next, goal, more, most - 1) { has_way(plan, next, goal, fewer, most - 1) }
    } by {
      obstacles_never_help(plan, next, goal, fewer, more, most - 1)
    }
  }
}

proof fn more_steps_never_hurt(
  plan: Arena,
  from: Spot,
  goal: Spot,
  obstacles: Obstacles,
  fewer: Int,
  more: Int,
) {
  require fewer <= more
  decreases fewer

  claim if has_way(plan, from, goal, obstacles, fewer) {
    has_way(plan, from, goal, obstacles, more)
  }

  if fewer > 0 {
    prove every next: Spot {
      if has_way(plan, next, goal, obstacles, fewer - 1) {
        has_way(plan, next, goal, obstacles, more - 1)
      }
    } by {
      more_steps_never_hurt(plan, next, goal, obstacles, fewer - 1, more - 1)
    }
  }
}

// If `more` obstacles leave no way of `most` steps where `fewer` leave one, then the shortest is
// within that many, and one of them is on it.
pub proof fn detour_has_a_cause(
  plan: Arena,
  start: Spot,
  goal: Spot,
  fewer: Obstacles,
  more: Obstacles,
  direct: [Step],
  most: Int,
) {
  require is_shortest(plan, start, goal, fewer, direct)

  claim if has_way(plan, start, goal, fewer, most) { direct.size <= most }
  claim if direct.size <= most and not has_way(plan, start, goal, more, most) {
    any step in direct { not more.allow(step) }
  }

  if most < direct.size {
    more_steps_never_hurt(plan, start, goal, fewer, most, direct.size - 1)
  } else if every step in direct { more.allow(step) } {
    walk_is_a_way(plan, start, goal, more, direct, most)
  }
}
