// What's claimed of each turn that a musician takes. `was` and `now` are the musician before and
// after it, and `deeds` is what they're seen to do in it.
part of musician

// They know what they see, and believe the rest of the doors to be as they were.
spec fn knows_what_they_see(
  was: Musician,
  now: Musician,
  backstage: Backstage,
  enemies: [Enemy],
  deeds: [Deed],
) -> Bool {
  sees_enemies(backstage, was.room, enemies, now.obstacles)
    and every door in 0..backstage.doors.size {
      now.obstacles.doors.has(door)
        == (seems_closed(was, backstage, door) and not has_opened(deeds, door))
    }
}

// Their route leads to what they want, and keeps clear of all that they know of. They're without
// one only if they know of no way to what they want now.
spec fn has_route_if_possible(now: Musician, backstage: Backstage) -> Bool {
  is_bound_for_seat(now, backstage) and match now.route {
    some(rest) => every step in rest { now.obstacles.allow(step) }
    none => is_cut_off(backstage.arena, now.spot, now.goal, now.obstacles)
  }
}

// They keep to their route unless there's a reason to leave it. Otherwise no way that they know of
// is shorter than the step that they took and the rest of their route.
spec fn is_route_kept_or_shortest(
  was: Musician,
  now: Musician,
  backstage: Backstage,
  deeds: [Deed],
) -> Bool {
  rest = now.route else return true
  taken = if now.spot == was.spot { 0 } else { 1 }
  has_lost_patience = any deed in deeds { deed is :calls_roadie(_) | :gives_up(_) }
  if keeps_route(was, now, backstage) and not has_lost_patience {
    now.shunned == was.shunned
      and was.route is some(steps)
      and steps.size == taken + rest.size
      and steps[taken..] == rest
  } else {
    now.shunned == now.obstacles.rooms
      and not has_way(backstage.arena, was.spot, now.goal, now.obstacles, taken + rest.size - 1)
  }
}

// They stand still only if they've arrived, know of no way, or are having a door opened.
spec fn never_dawdles(was: Musician, now: Musician, deeds: [Deed]) -> Bool {
  now.spot != was.spot or now.spot == now.goal or now.route is none or has_called_roadie(deeds)
}

spec fn has_called_roadie(deeds: [Deed]) -> Bool {
  any deed in deeds { deed is :calls_roadie(_) }
}

// On the way to one thing, each turn counts from the first in which an enemy turns them back. They
// give up if one does so in the eightieth or later, and before that only after a wait.
spec fn gives_up_on_time(
  was: Musician,
  now: Musician,
  backstage: Backstage,
  enemies: [Enemy],
  deeds: [Deed],
) -> Bool {
  if is_stay_ending(was, backstage) or deeds.has(:spots_urn) { return true }
  is_turned_back = is_headed_off(was, backstage, enemies)
  spent = if is_turned_back or was.hindered_for > 0s {
    was.hindered_for + 6s
  } else {
    was.hindered_for
  }

  is_worn_out = is_turned_back and spent >= 8m
  if deeds.has(:gives_up(was.want())) {
    now.hindered_for == 0s and (is_worn_out or was.patience_left <= 6s)
  } else {
    has_arrived = now.room == now.wanted_room(backstage) and not has_called_roadie(deeds)
    not is_worn_out and now.hindered_for == if has_arrived { 0s } else { spent }
  }
}

// The end of a coffee break starts four minutes, which run down by no more than a turn at a time.
// The urn tempts them only once those are up.
spec fn stays_off_coffee(was: Musician, now: Musician, deeds: [Deed]) -> Bool {
  (if was.want() is :coffee and now.habit_index != was.habit_index { now.sated_for == 4m })
    and (now.sated_for == 4m or now.sated_for >= was.sated_for - 6s)
    and if deeds.has(:spots_urn) { was.sated_for <= 6s and was.want() is not :coffee }
}

// A promise is never made or changed by itself, and its stay runs down only in its room, by a turn
// at a time.
spec fn runs_promise_down(was: Musician, now: Musician, backstage: Backstage) -> Bool {
  haunt = now.promise else return true
  was.promise == haunt and now.stay_left == stay_after_turn(was, backstage)
}

// A promise ends when the stay is up, and before that only if they give up. The urn doesn't tempt
// them until then.
spec fn ends_promise_on_time(
  was: Musician,
  now: Musician,
  backstage: Backstage,
  deeds: [Deed],
) -> Bool {
  haunt = was.promise else return true
  if is_stay_ending(was, backstage) {
    now.promise is none
  } else {
    not deeds.has(:spots_urn) and (now.promise is none) == deeds.has(:gives_up(:haunt(haunt)))
  }
}

// They're seen to stay put just when a stay ends and leaves them wanting the same room.
spec fn tells_of_staying_put(
  was: Musician,
  now: Musician,
  backstage: Backstage,
  deeds: [Deed],
) -> Bool {
  deeds.has(:stays_put)
    == (is_stay_ending(was, backstage)
      and not deeds.has(:spots_urn)
      and now.wanted_room(backstage) == was.room)
}

// They're seen to arrive just when they walk into the room that they promised.
spec fn tells_of_arriving(
  was: Musician,
  now: Musician,
  backstage: Backstage,
  deeds: [Deed],
) -> Bool {
  every haunt: Haunt {
    deeds.has(:arrives(haunt))
      == (now.promise == haunt and now.room != was.room and now.room == now.wanted_room(backstage))
  }
}

// Whoever they're seen to avoid is an enemy whom they can see.
spec fn names_only_enemies_in_sight(now: Musician, enemies: [Enemy], deeds: [Deed]) -> Bool {
  every deed in deeds {
    if deed is :avoids(member) { is_seen(member, enemies, now.obstacles) }
  }
}

// An enemy counts as named only if they were, and only until the musician walks into the room that
// they want.
spec fn remembers_who_was_named(
  was: Musician,
  now: Musician,
  backstage: Backstage,
  deeds: [Deed],
) -> Bool {
  (every member in now.avoided { deeds.has(:avoids(member)) or was.avoided.has(member) })
    and if now.room != was.room and now.room == now.wanted_room(backstage) {
      now.avoided.is_empty()
    }
}

// They never walk in on an enemy whom they can see.
spec fn shuns_enemies_in_sight(
  was: Musician,
  now: Musician,
  backstage: Backstage,
  enemies: [Enemy],
) -> Bool {
  every enemy in enemies {
    if now.room != was.room and backstage.is_in_sight(was.room, enemy.room) {
      now.room != enemy.room
    }
  }
}

// A roadie never opens a door that isn't on their way.
spec fn opens_only_doors_on_route(now: Musician, deeds: [Deed]) -> Bool {
  every door: DoorId {
    if has_opened(deeds, door) {
      now.route is some(steps) and any step in steps { step.door == door }
    }
  }
}

// If they wait, or choose a longer way than the doors alone would leave, then an enemy in sight is
// named, now or earlier in the same wait or detour.
spec fn explains_any_delay(
  was: Musician,
  now: Musician,
  backstage: Backstage,
  enemies: [Enemy],
  deeds: [Deed],
) -> Bool {
  if now.route is not none and keeps_route(was, now, backstage) { return true }
  closed = if has_called_roadie(deeds) {
    Obstacles {}
  } else {
    Obstacles { doors: now.obstacles.doors }
  }

  is_unbeaten(backstage.arena, was.spot, now, closed) or any member in 0..band_size {
    is_seen(member, enemies, now.obstacles)
      and (deeds.has(:avoids(member)) or was.avoided.has(member))
  }
}

// They're seen to set off only for what they now want, and only if it's in another room.
spec fn sets_off_only_to_leave(
  was: Musician,
  now: Musician,
  backstage: Backstage,
  deeds: [Deed],
) -> Bool {
  every deed in deeds {
    if deed is :sets_off(want) {
      now.want() == want and now.wanted_room(backstage) != was.room
    }
  }
}
