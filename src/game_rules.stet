// The terms in which the claims about an evening are stated. `last` is the last thing that
// happened.
part of game

// The claims give these figures themselves, so that they can't change along with the code's `pace`
// and `chat_time`.
const turn_time = 6s
const chat_turns = 5

// The most turns that a musician can have during this action.
spec fn turns_in(action: Action) -> Int {
  if action is :talk | :ask(_) { chat_turns } else { 1 }
}

// Musicians have a turn on every other tick.
spec fn turns_within(time: Duration) -> Int { (time / tick + 1) / 2 }

// What holds whenever the clock runs, for long enough to give each musician at most these turns.
spec fn has_time_passed(before: Game, now: Game, events: [Event], turns: Int) -> Bool {
  now.time_left < before.time_left
    and is_meeting_right(before.band, now, events.last())
    and is_surprise(now.backstage, events.last())
    and have_walked(before, now, events.last(), turns)
    and only_roadies_worked(before.backstage, now.backstage, events)
    and avoids_only_enemies(before.band, events)
}

// What becomes of favours and promises meanwhile, if the manager made no request.
spec fn has_asked_nothing(before: Game, now: Game, events: [Event], turns: Int) -> Bool {
  does_no_favour(before, now, events.last())
    and cuts_no_promise_short(before, now, events, events.last(), turns)
}

// What becomes of them if the manager did make one.
spec fn has_asked(before: Game, now: Game, request: Request, events: [Event]) -> Bool {
  spent_by = spender(:ask(request), events)
  events.first() is some(:chat(_, _))
    and are_favours_right(before, now, spent_by, events.last())
    and promises_only_for_favour(before, now, spent_by)
    and spares_other_promises(before, now, :ask(request), events)
}

// What holds when one musician takes a turn, or all of them do. Their deeds take the events from
// `earlier` to `events`, and they stop at the `meeting`, if there is one.
spec fn is_move_right(
  before: Game,
  now: Game,
  earlier: [Event],
  events: [Event],
  meeting: Event?,
) -> Bool {
  (if meeting is some(event) { event.is_meeting() } else { now.time_left == before.time_left })
    and now.time_left <= before.time_left
    and is_meeting_right(before.band, now, meeting)
    and is_surprise(now.backstage, meeting)
    and has_only_deeds_added(earlier, events)
    and only_roadies_worked(before.backstage, now.backstage, events)
    and (if avoids_only_enemies(before.band, earlier) { avoids_only_enemies(before.band, events) })
}

// A meeting was decided by exactly those who were in its room, and by how they got on `before`.
// Nothing else changed a relationship.
spec fn is_meeting_right(before: Band, now: Game, last: Event?) -> Bool {
  match last {
    some(:peace(Reconciliation { peace, room, .. })) => {
      present = present_in(now.musicians, room)
      before.judge(present) == :peace(peace) and now.band == after_meeting(before, present)
    }
    some(:quarrel(quarrel)) => now.band == before
      and before.judge(quarrel.present) == :quarrel(quarrel.one, quarrel.other)
      and every each in now.musicians {
        if has_enemy_in(before, quarrel.present, each.member) {
          each.is_home(now.backstage.arena) and each.promise is none
        } else {
          quarrel.present.has[each.member] == (each.room == quarrel.room)
        }
      }
    else => now.band == before
  }
}

spec fn has_enemy_in(band: Band, present: Group, member: Member) -> Bool {
  present.has[member]
    and any other in 0..band_size { present.has[other] and not band.trusts(member, other) }
}

spec fn meeting_room(last: Event?) -> RoomId? {
  match last {
    some(:peace(made)) => made.room
    some(:quarrel(quarrel)) => quarrel.room
    else => none
  }
}

// If there was a meeting, its room has a door that can be walked through but not seen through.
spec fn is_surprise(backstage: Backstage, last: Event?) -> Bool {
  room = meeting_room(last) else return true
  any id, door in backstage.arena.doors {
    (door.one == room or door.other == room) and backstage.doors[id] is :swinging
  }
}

// The member got to `spot`. They're still there, unless they've been sent home from a quarrel in
// that room.
spec fn got_to(now: Game, last: Event?, member: Member, spot: Spot) -> Bool {
  if last is some(:quarrel(quarrel)) and has_enemy_in(now.band, quarrel.present, member) {
    now.backstage.arena.tile(spot) == :floor(quarrel.room)
  } else {
    now.musicians[member].spot == spot
  }
}

spec fn has_stepped(before: Game, now: Game, last: Event?, member: Member) -> Bool {
  from = before.musicians[member].spot
  any spot: Spot {
    got_to(now, last, member, spot) and (spot == from or now.backstage.is_open_step(from, spot))
  }
}

// Each musician took at most `most` steps, and none through a wall or a door that's still closed.
spec fn have_walked(before: Game, now: Game, last: Event?, most: Int) -> Bool {
  every member in 0..band_size {
    any spot: Spot {
      got_to(now, last, member, spot)
        and can_walk(now.backstage, before.musicians[member].spot, spot, most)
    }
  }
}

spec fn can_walk(backstage: Backstage, from: Spot, to: Spot, most: Int) -> Bool {
  decreases most

  from == to
    or most > 0 and any near: Spot {
      can_walk(backstage, from, near, most - 1) and backstage.is_open_step(near, to)
    }
}

// The door is as it was, unless it was closed and one of these events had a roadie open it.
spec fn is_left_alone(before: Backstage, now: Backstage, door: DoorId, events: [Event]) -> Bool {
  now.doors.get(door) == before.doors.get(door)
    or (before.doors.get(door) == some(:closed)
      and now.doors.get(door) == some(:swinging)
      and any event in events { event is :deed(_, :calls_roadie(doors)) and doors.has(door) })
}

spec fn only_roadies_worked(before: Backstage, now: Backstage, events: [Event]) -> Bool {
  now.arena == before.arena
    and every door in 0..now.doors.size { is_left_alone(before, now, door, events) }
}

spec fn has_only_deeds_added(before: [Event], now: [Event]) -> Bool {
  before.is_prefix_of(now) and every at in before.size..now.size { now[at] is :deed(_, _) }
}

spec fn avoids_only_enemies(band: Band, events: [Event]) -> Bool {
  every event in events {
    if event is :deed(member, :avoids(other)) { not band.trusts(member, other) }
  }
}

// The musician whom this action asked to wait somewhere, if it did.
spec fn spender(action: Action, events: [Event]) -> Member? {
  if action is :ask(:wait_in(_)) and events.first() is some(:chat(member, _)) {
    member
  } else {
    none
  }
}

spec fn has_favour_left(before: Game, spent_by: Member?, member: Member) -> Bool {
  before.owes_favour[member] and spent_by != member
}

// There was a peace, and the member was there as a go-between, owing nothing.
spec fn could_owe(
  before: Game,
  now: Game,
  spent_by: Member?,
  last: Event?,
  member: Member,
) -> Bool {
  last is some(:peace(Reconciliation { peace, room, .. }))
    and now.musicians[member].room == room
    and member != peace.one
    and member != peace.other
    and before.band.trusts(member, peace.one)
    and before.band.trusts(member, peace.other)
    and not has_favour_left(before, spent_by, member)
}

spec fn is_peace_rewarded(before: Game, now: Game, spent_by: Member?, last: Event?) -> Bool {
  members: [Member; band_size] = [0, 1, 2, 3, 4]
  earned =
    members.count(each => now.owes_favour[each] and not has_favour_left(before, spent_by, each))
  is_due = any member in 0..band_size { could_owe(before, now, spent_by, last, member) }
  earned == if is_due { 1 } else { 0 }
}

// Whoever is thanked for a peace owes a favour. If they did already, so does the first in the
// roster who could owe one, and the event names them just then.
spec fn are_favours_right(before: Game, now: Game, spent_by: Member?, last: Event?) -> Bool {
  every member in 0..band_size {
    is_thanked = last is some(:peace(made)) and made.peace.go_between == member
    is_named = last is some(:peace(made)) and made.owed_instead_by == member
    is_passed_on =
      last is some(:peace(made)) and has_favour_left(before, spent_by, made.peace.go_between)
    is_first = could_owe(before, now, spent_by, last, member)
      and every earlier in 0..member { not could_owe(before, now, spent_by, last, earlier) }
    is_named == (is_passed_on and is_first)
      and now.owes_favour[member]
        == (is_thanked or is_named or has_favour_left(before, spent_by, member))
  }
}

// If the member has a promise, it's the one that they had before, with no more time on it.
spec fn promises_no_more(before: Game, now: Game, member: Member) -> Bool {
  (was, who) = (before.musicians[member], now.musicians[member])
  who.promise is none or (who.promise == was.promise and who.stay_left <= was.stay_left)
}

spec fn promises_only_for_favour(before: Game, now: Game, spent_by: Member?) -> Bool {
  every member in 0..band_size {
    if spent_by == member {
      before.owes_favour[member]
    } else {
      promises_no_more(before, now, member)
    }
  }
}

spec fn is_speaker(events: [Event], member: Member) -> Bool {
  events.first() is some(:chat(who, _)) and who == member
}

// If the member had a promise with more than this many turns to run, they still have it, and it has
// run down by no more than those. The exceptions are giving up, and being sent home.
spec fn is_promise_intact(
  before: Game,
  now: Game,
  events: [Event],
  last: Event?,
  member: Member,
  turns: Int,
) -> Bool {
  (was, who) = (before.musicians[member], now.musicians[member])
  haunt = was.promise else return true
  least = was.stay_left.micros() - turns * turn_time.micros()
  least <= 0
    or (who.promise == haunt and who.stay_left.micros() >= least)
    or events.has(:deed(member, :gives_up(:haunt(haunt))))
    or (last is some(:quarrel(quarrel)) and has_enemy_in(now.band, quarrel.present, member))
}

spec fn cuts_no_promise_short(
  before: Game,
  now: Game,
  events: [Event],
  last: Event?,
  turns: Int,
) -> Bool {
  every member in 0..band_size { is_promise_intact(before, now, events, last, member, turns) }
}

// Every promise is intact, except that of someone whom this action asked for something.
spec fn spares_other_promises(before: Game, now: Game, action: Action, events: [Event]) -> Bool {
  every member in 0..band_size {
    (action is :ask(_) and is_speaker(events, member))
      or is_promise_intact(before, now, events, events.last(), member, turns_in(action))
  }
}

// No favour was spent, and nobody promised anything.
spec fn does_no_favour(before: Game, now: Game, last: Event?) -> Bool {
  are_favours_right(before, now, none, last)
    and every member in 0..band_size { promises_no_more(before, now, member) }
}
