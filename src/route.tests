import random

// A slow, plain model: shortens the distance to each spot until none can be shortened.
fn distances(plan: Arena, start: Spot, obstacles: Obstacles) -> Map<Spot, Int> {
  var known = Map.of_pairs([(start, 0)])
  loop {
    before = copy known
    for spot, distance in before {
      for direction in Direction.all {
        step = plan.step(spot, direction) else continue
        if obstacles.rooms.has(step.room) { continue }
        if step.door is some(door) and obstacles.doors.has(door) { continue }

        if known.get(step.to) is some(best) and best <= distance + 1 { continue }
        known[step.to] = distance + 1
      }
    }

    if known == before { return known }
  }
}

test "a route can be walked, keeps clear of the obstacles, and is as short as any" (
  seed: u32,
  seat: Member,
) {
  var rng = random.new(seed)
  plan = Arena.generate(edit rng)
  obstacles = Obstacles {
    doors: List.filled_by(rng.below(4), _ => rng.below(plan.doors.size)),
    rooms: List.filled_by(rng.below(3), _ => rng.below(plan.rooms.size)),
  }

  start = plan.rooms[rng.below(plan.rooms.size)].seat(seat)
  expected = distances(plan, start, obstacles)
  for room in plan.rooms {
    goal = room.seat(seat)
    found = shortest(plan, start, goal, obstacles)
    expect found.map(steps => Int(steps.size)) == expected.get(goal)

    var spot = start
    for step in found else continue {
      expect Direction.all.any(direction => plan.step(spot, direction) == step)
      expect not obstacles.rooms.has(step.room)
      if step.door is some(door) { expect not obstacles.doors.has(door) }

      spot = step.to
    }

    expect spot == goal
  }
}

test "no single door between halls cuts the arena in two" (seed: u32) {
  var rng = random.new(seed)
  plan = Arena.generate(edit rng)
  for id, door in plan.doors {
    (one, other) = (plan.rooms[door.one], plan.rooms[door.other])
    if one.purpose is :hall(_) {
      expect shortest(plan, one.seat(0), other.seat(0), Obstacles { doors: [id] }) is not none
    }
  }
}
