fn arena_for(seed: Int) -> Arena {
  var rng = random.new(seed)
  Arena.generate(edit rng)
}

// Every step that can be taken by someone who starts at `start`.
fn all_steps(arena: Arena, start: Spot) -> List<(Spot, Step)> {
  var seen = Set.of([start]), waiting: List<Spot> = [start], steps = List<(Spot, Step)>()
  while waiting.pop() is some(from) {
    for direction in Direction.all {
      step = arena.step(from, direction) else continue
      steps.push((from, step))
      if not seen.has(step.to) {
        seen.add(step.to)
        waiting.push(step.to)
      }
    }
  }

  steps
}

test "every tile of floor can be reached, and only a door leads to another room" (seed: u32) {
  arena = arena_for(seed)
  steps = all_steps(arena, arena.rooms[0].seat(0))
  reached = Set.of(steps.map(((_, step)) => step.to))
  expect reached.size == arena.rooms.sum(room => room.width * room_height)
  for (from, step) in steps {
    here = arena.room_at(from)
    expect some(step.room)
      == if step.door is some(door) { arena.doors[door].beyond(here) } else { some(here) }
  }
}

test "each member has a dressing room, with one door, to a hall" (seed: u32) {
  arena = arena_for(seed)
  for member in 0..band_size {
    room = arena.room_for(:dressing(member))
    beyond = arena.doors.filter_map(door => door.beyond(room))
    expect beyond.size == 1 and arena.rooms[beyond[0]].purpose is :hall(_)
  }
}

test "each room has five separate seats" (seed: u32) {
  arena = arena_for(seed)
  for id, room in arena.rooms {
    seats = [0, 1, 2, 3, 4].map(member => room.seat(member))
    expect Set.of(seats).size == 5 and seats.all(seat => arena.room_at(seat) == id)
  }
}

test "a seed gives the same arena each time, and another seed another" {
  expect arena_for(1) == arena_for(1) and arena_for(1) != arena_for(2)
}

test "the check of a floor plan refuses a hole, a gap in a wall, a wrong door and a short cut" {
  good = arena_for(1)
  expect good.passes_check()

  id = good.room_for(:dressing(0))
  room = good.rooms[id]
  var holed = copy good
  holed.tiles[Spot { x: room.left, y: room.top + 1 }.index()] = :wall
  expect not holed.passes_check()

  var gapped = copy good
  gapped.tiles[Spot { x: room.right() + 1, y: room.top + 1 }.index()] = :floor(id)
  expect not gapped.passes_check()

  var mislabeled = copy good
  mislabeled.doors.swap(0, good.doors.size - 1)
  expect not mislabeled.passes_check()

  var leaky = copy good
  leaky.rooms[good.room_for(:hall(:tunnel))].purpose = :dressing(0)
  expect not leaky.passes_check()
}
