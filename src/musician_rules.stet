// The terms in which the claims about a musician are stated.
part of musician

// They stand in the room that they're counted in, and have a route that can be walked, if they know
// of one. Neither is in anyone else's dressing room.
pub spec fn Musician.is_placed(self, plan: Arena) -> Bool {
  plan.tile(@spot) == :floor(@room) and plan.admits(@member, @room) and match @route {
    some(steps) => is_walk(plan, @spot, @goal, steps)
      and every step in steps { plan.admits(@member, step.room) }
    none => is_cut_off(plan, @spot, @goal, @obstacles)
  }
}

pub spec fn Musician.is_home(self, plan: Arena) -> Bool {
  @room < plan.rooms.size and plan.rooms[@room].purpose == :dressing(@member)
}

spec fn Musician.may_go_to(self, plan: Arena, spot: Spot) -> Bool {
  plan.tile(spot) is :floor(room) and plan.admits(@member, room)
}

// Their goal is their own seat in the room that they want.
spec fn is_bound_for_seat(who: Musician, backstage: Backstage) -> Bool {
  who.goal == backstage.arena.rooms[who.wanted_room(backstage)].seat(who.member)
}

// The rooms that they avoid are exactly those in sight of `from` that have an enemy in them.
spec fn sees_enemies(
  backstage: Backstage,
  from: RoomId,
  enemies: [Enemy],
  known: Obstacles,
) -> Bool {
  every room: RoomId {
    known.rooms.has(room)
      == (backstage.is_in_sight(from, room) and any enemy in enemies { enemy.room == room })
  }
}

// A door is seen from any room that's in sight, and is otherwise remembered.
spec fn seems_closed(who: Musician, backstage: Backstage, id: DoorId) -> Bool {
  some(door) = backstage.arena.doors.get(id) else return false
  if backstage.is_in_sight(who.room, door.one) or backstage.is_in_sight(who.room, door.other) {
    backstage.doors[id] is :closed
  } else {
    who.obstacles.doors.has(id)
  }
}

spec fn has_opened(deeds: [Deed], door: DoorId) -> Bool {
  any deed in deeds { deed is :calls_roadie(doors) and doors.has(door) }
}

// The goal hasn't moved, they have no news of a door, they can't see that an enemy has left a room
// that they shunned, and nothing that they know of is in the way.
spec fn keeps_route(was: Musician, now: Musician, backstage: Backstage) -> Bool {
  now.goal == was.goal
    and now.obstacles.doors == was.obstacles.doors
    and (every room in was.shunned {
      if backstage.is_in_sight(was.room, room) { now.obstacles.rooms.has(room) }
    })
    and was.route is some(steps)
    and every step in steps { now.obstacles.allow(step) }
}

spec fn is_seen(member: Member, enemies: [Enemy], known: Obstacles) -> Bool {
  any enemy in enemies { enemy.member == member and known.rooms.has(enemy.room) }
}

// After the first of these deeds, they're only seen to avoid enemies in sight. Nobody else is new
// among those whom they've been seen to avoid.
spec fn then_names_enemies(was: Musician, now: Musician, enemies: [Enemy], deeds: [Deed]) -> Bool {
  (every at in 1..deeds.size {
    deeds[at] is :avoids(member) and is_seen(member, enemies, now.obstacles)
  }) and every member in now.avoided { deeds.has(:avoids(member)) or was.avoided.has(member) }
}

// Given these obstacles, there's no shorter way from `from` than the step that they've taken, if
// any, and the rest of their route. If they have no route, there's no way at all.
spec fn is_unbeaten(plan: Arena, from: Spot, who: Musician, obstacles: Obstacles) -> Bool {
  rest = who.route else return is_cut_off(plan, from, who.goal, obstacles)
  taken = if who.spot == from { 0 } else { 1 }
  not has_way(plan, from, who.goal, obstacles, taken + rest.size - 1)
}

// Either the closed doors account for their route, or they've been seen to avoid someone in sight.
spec fn is_delay_explained(
  who: Musician,
  plan: Arena,
  enemies: [Enemy],
  closed: Obstacles,
) -> Bool {
  is_unbeaten(plan, who.spot, who, closed)
    or any member in who.avoided { is_seen(member, enemies, who.obstacles) }
}

// What's left of their stay after one more turn.
spec fn stay_after_turn(who: Musician, backstage: Backstage) -> Duration {
  if who.is_content(backstage) { who.stay_left - 6s } else { who.stay_left }
}

spec fn is_stay_ending(who: Musician, backstage: Backstage) -> Bool {
  who.is_content(backstage) and who.stay_left <= 6s
}

// They've ended their promise or their coffee break, if they were on one, and kept nothing of it.
spec fn has_dropped_want(was: Musician, now: Musician) -> Bool {
  now.promise is none
    and now.hindered_for == 0s
    and now.sated_for == if was.want() is :coffee { 4m } else { was.sated_for }
}

// Their goal hasn't moved, and the first thing to block their route is an enemy in sight.
spec fn is_headed_off(who: Musician, backstage: Backstage, enemies: [Enemy]) -> Bool {
  steps = who.route else return false
  is_bound_for_seat(who, backstage) and any at, step in steps {
    backstage.is_in_sight(who.room, step.room)
      and (any enemy in enemies { enemy.room == step.room })
      and every earlier in 0..at {
        not (steps[earlier].door is some(door) and seems_closed(who, backstage, door))
      }
  }
}
