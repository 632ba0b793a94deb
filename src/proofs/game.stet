// Why single steps add up to a walk, though a roadie may open doors along the way.
part of game

spec fn is_more_open(before: Backstage, now: Backstage) -> Bool {
  now.arena == before.arena and every door in 0..now.doors.size {
    if now.doors[door] is :closed { before.doors.get(door) == some(:closed) }
  }
}

proof fn still_walks(
  before: Backstage,
  now: Backstage,
  from: Spot,
  to: Spot,
  steps: Int,
  most: Int,
) {
  require is_more_open(before, now) and steps <= most
  decreases steps

  claim if can_walk(before, from, to, steps) { can_walk(now, from, to, most) }

  if steps > 0 {
    prove every near: Spot {
      if can_walk(before, from, near, steps - 1) { can_walk(now, from, near, most - 1) }
    } by {
      still_walks(before, now, from, near, steps - 1, most - 1)
    }
  }
}

proof fn walks_fit(before: Game, now: Game, steps: Int, most: Int) {
  require have_walked(before, now, none, steps) and steps <= most

  claim have_walked(before, now, none, most)

  prove every member in 0..band_size {
    can_walk(now.backstage, before.musicians[member].spot, now.musicians[member].spot, most)
  } by {
    (from, to) = (before.musicians[member].spot, now.musicians[member].spot)
    still_walks(now.backstage, now.backstage, from, to, steps, most)
  }
}

proof fn walks_add_up(before: Game, between: Game, now: Game, last: Event?, steps: Int, most: Int) {
  require have_walked(before, between, none, steps) and 0 <= steps < most
  require is_more_open(between.backstage, now.backstage)
  require every member in 0..band_size { has_stepped(between, now, last, member) }

  claim have_walked(before, now, last, most)

  prove every member in 0..band_size {
    (from, to) = (before.musicians[member].spot, between.musicians[member].spot)
    can_walk(now.backstage, from, to, most - 1) and can_walk(now.backstage, from, to, most)
  } by {
    (from, to) = (before.musicians[member].spot, between.musicians[member].spot)
    still_walks(between.backstage, now.backstage, from, to, steps, most - 1)
    still_walks(between.backstage, now.backstage, from, to, steps, most)
  }
}
