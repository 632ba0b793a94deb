// One evening backstage. Time passes only when the manager does something.
part game_rules, proofs/game

import random
import ./arena { Direction, DoorId, Haunt, RoomId, Spot }
import ./backstage { Backstage }
import ./band { Band, Group, Member, Outcome, Peace, after_meeting, band_size }
import ./cast { Cast }
import ./habits
import ./musician { Deed, Enemy, Musician, pace }
import ./notebook { Notebook, Topic }
import ./refusal { Refusal }

pub const evening = 2h

// The time that the manager takes over one step.
pub const tick = 3s

pub const chat_time = 30s
pub const quarrel_time = 5m

pub type Action = walk(Direction) | prop_door | close_door | move_urn | talk | ask(Request) | wait

// What the manager can ask of a musician.
pub type Request = wait_in(Haunt) | let_go

pub type Event = deed(Member, Deed) | chat(Member, Topic) | peace(Reconciliation) | quarrel(Quarrel)

// `owed_instead_by` owes the peace's favour, if the go-between who's thanked owed one already.
pub data Reconciliation { peace: Peace, room: RoomId, owed_instead_by: Member? }

// `one` and `other` start it.
pub data Quarrel { one: Member, other: Member, present: Group, room: RoomId }

pub type Game {
  pub readonly backstage: Backstage,
  pub readonly band: Band,
  pub readonly cast: Cast,
  pub readonly musicians: List<Musician>,
  pub readonly notebook: Notebook = Notebook.new(),
  // Says of each member whether they owe the manager a favour.
  pub readonly owes_favour: [Bool; band_size] = [true; band_size],
  // Everyone, with those who've never chatted first, and then those who did longest ago.
  chat_queue: List<Member> = [0, 1, 2, 3, 4],
  pub readonly quarrels: Int = 0,
  pub readonly time_left: Duration = evening,
}
  claim @musicians.size == band_size and every at, each in @musicians { each.member == at }
  claim 0s <= @time_left <= evening and @time_left.round_down(tick) == @time_left

  // Nobody is in a wall, or in someone else's dressing room.
  claim every each in @musicians { each.is_placed(@backstage.arena) }

  // Enemies are never left in a room together.
  claim every one in @musicians {
    every other in @musicians {
      one.room != other.room or @band.trusts(one.member, other.member)
    }
  }

pub fn Game.new(seed: Int) -> Game {
  claim every member in 0..band_size {
    result.owes_favour[member] and result.musicians[member].promise is none
  }

  var rng = random.new(seed)
  backstage = Backstage.generate(edit rng)
  routines = habits.generate(edit rng)
  Game {
    musicians: List.filled_by(
      band_size,
      member => Musician.new(member, routines[member], backstage),
    ),
    backstage,
    band: Band.generate(edit rng),
    cast: Cast.generate(edit rng),
  }
}

pub fn Game.is_won(self) -> Bool { @band.is_at_peace() }

pub fn Game.is_over(self) -> Bool { @time_left <= 0s or @is_won() }

// Does what the manager asks, lets the time for it pass, and returns what happened meanwhile. An
// action that's refused takes no time.
pub fn Game.act(edit self, action: Action) -> List<Event> {
  require not @is_over()

  claim if fails { identical(self, old self) }
  claim if succeeds { @time_left < old @time_left }
  claim if succeeds { is_meeting_right(old @band, self, result.last()) }

  // No musician passes a wall or a closed door, and only the manager or a roadie works a door.
  claim if succeeds { have_walked(old self, self, result.last(), turns_in(action)) }
  claim if succeeds {
    every door in 0..@backstage.doors.size {
      is_left_alone(old @backstage, @backstage, door, result)
        or (action is :prop_door | :close_door and (old @backstage).door_in_reach() == door)
    }
  }

  // The harm: no meeting happens in a room whose doors are all propped or closed.
  claim if succeeds { is_surprise(@backstage, result.last()) }

  // The harm: nobody is seen to avoid a friend.
  claim if succeeds { avoids_only_enemies(old @band, result) }

  // Asking someone to wait spends their favour, a peace restores a go-between's, and nothing else
  // changes what's owed.
  claim if succeeds {
    are_favours_right(old self, self, spender(action, result), result.last())
  }

  // The harm: a peace earns exactly one favour if any go-between there owes none, and otherwise
  // none.
  claim if succeeds {
    is_peace_rewarded(old self, self, spender(action, result), result.last())
  }

  // The harm: nobody takes on a promise, or more time on one, except for a favour that they owed.
  claim if succeeds {
    promises_only_for_favour(old self, self, spender(action, result))
  }

  // The harm: nobody but the one who's asked has a promise cut short.
  claim if succeeds { spares_other_promises(old self, self, action, result) }

  // The harm: a friendship is never lost, and a feud never ends without a go-between in the room.
  claim every a in 0..band_size {
    every b in 0..band_size {
      if @band.trusts(a, b) != (old @band).trusts(a, b) {
        @band.trusts(a, b)
          and @musicians[a].room == @musicians[b].room
          and any friend in @musicians {
            friend.room == @musicians[a].room
              and (old @band).trusts(friend.member, a)
              and (old @band).trusts(friend.member, b)
          }
      }
    }
  }

  match action {
    :walk(direction) => @backstage.walk(direction)
    :prop_door => @backstage.toggle_door(:propped)
    :close_door => @backstage.toggle_door(:closed)
    :move_urn => @backstage.toggle_urn()
    :talk => return @talk()
    :ask(request) => return @ask(request)
    :wait => {}
  }

  is_hauling = action is :walk(_) and @backstage.urn is :carried
  @pass(if is_hauling { tick * 2 } else { tick })
}

// The nearest musician in the manager's room and any others on that tile, in the queue's order.
fn Game.nearest_crowd(self) -> List<Member> {
  here = @musicians.filter(each => each.room == @backstage.manager_room())
  nearest =
    here.min_by(each => each.spot.distance(@backstage.manager)) else fail Refusal.nobody_here
  @chat_queue.filter(member => @musicians[member].spot == nearest.spot)
}

fn Game.listener(self) -> Member { @nearest_crowd()[0] }

fn Game.send_to_back(edit self, member: Member) {
  @chat_queue.retain(each => each != member)
  @chat_queue.push(member)
}

// Whichever of the nearest crowd had the latest chat, if there's anything to ask of them.
pub fn Game.whom_to_ask(self) -> Member {
  crowd = @nearest_crowd()
  member =
    crowd.last_where(each => @notebook.knows_habits(each)) else fail Refusal.stranger(crowd[0])
  if not @owes_favour[member] and @musicians[member].promise is none {
    fail Refusal.no_favour(member)
  }

  member
}

// The listener stands still for a chat, while the others carry on.
fn Game.talk(edit self) -> List<Event> {
  proved require @time_left > 0s

  claim if fails { identical(self, old self) }
  claim if succeeds { has_time_passed(old self, self, result, chat_turns) }
  claim if succeeds { has_asked_nothing(old self, self, result, chat_turns) }

  member = @listener()
  chat = Event.chat(member, @notebook.chat_with(@band, member))
  @send_to_back(member)
  [chat] + @pass(chat_time, held: member)
}

// The request takes effect first, so a meeting that cuts the chat short finds it made.
fn Game.ask(edit self, request: Request) -> List<Event> {
  proved require @time_left > 0s

  claim if fails { identical(self, old self) }
  claim if succeeds { has_time_passed(old self, self, result, chat_turns) }
  claim if succeeds { has_asked(old self, self, request, result) }

  member = @whom_to_ask()
  chat = Event.chat(member, @grant(member, request))
  @send_to_back(member)
  [chat] + @pass(chat_time, held: member)
}

// Returns what the musician says.
fn Game.grant(edit self, member: Member, request: Request) -> Topic {
  match request {
    :wait_in(haunt) => {
      if not @owes_favour[member] { fail Refusal.no_favour(member) }
      @owes_favour[member] = false
      @musicians[member].promise_to_wait(haunt, @backstage)
      :promise(haunt)
    }
    :let_go => {
      if @musicians[member].promise is none { fail Refusal.no_promise(member) }
      @musicians[member].let_go(@backstage)
      :let_go
    }
  }
}

// Everyone stops for a meeting, so there's at most one, and it's the last of the events.
fn Game.pass(edit self, time: Duration, held: Member? = none) -> List<Event> {
  proved require @time_left > 0s and time >= tick

  claim has_time_passed(old self, self, result, turns_within(time))
  claim has_asked_nothing(old self, self, result, turns_within(time))

  var events = List<Event>()
  spec var turns = 0
  for ticks in 0..time / tick {
    invariant @band == old @band and every event in events { not event.is_meeting() }
    invariant only_roadies_worked(old @backstage, @backstage, events) and @time_left > 0s
    invariant @time_left <= old @time_left and (ticks == 0 or @time_left < old @time_left)
    invariant does_no_favour(old self, self, none)
    invariant cuts_no_promise_short(old self, self, events, none, turns)

    // The musicians get a turn on every other tick, and take one step in it at most.
    invariant have_walked(old self, self, none, turns) and turns >= 0
    invariant 2 * turns <= ticks + if @time_left.round_down(pace) == @time_left { 1 } else { 0 }

    @time_left -= tick
    if @time_left.round_down(pace) == @time_left {
      spec start = self
      if @move_musicians(held, edit events) is some(meeting) {
        proof walks_add_up(old self, start, self, meeting, turns, turns_within(time))
        return events + [meeting]
      }

      proof walks_add_up(old self, start, self, none, turns, turns + 1)
      spec turns += 1
    }

    if @is_over() { break }
  }

  proof walks_fit(old self, self, turns, turns_within(time))
  events
}

// They move one at a time, so that two enemies can't slip past each other in a doorway.
fn Game.move_musicians(edit self, held: Member?, edit events: List<Event>) -> Event? {
  claim is_move_right(old self, self, old events, events, result)
  claim does_no_favour(old self, self, result)
  claim every member in 0..band_size { has_stepped(old self, self, result, member) }
  claim cuts_no_promise_short(old self, self, events, result, 1)

  for member in 0..band_size {
    invariant every other in 0..band_size {
      is_promise_intact(old self, self, events, none, other, if other < member { 1 } else { 0 })
    }

    invariant every other in 0..band_size { has_stepped(old self, self, none, other) }
    invariant every later in member..band_size {
      @musicians[later].spot == (old @musicians)[later].spot
    }

    if held != member and @move(member, edit events) is some(meeting) { return meeting }
  }

  none
}

pub fn Event.is_meeting(self) -> Bool { self is :peace(_) | :quarrel(_) }

// Lets one musician take a step, and returns the peace or the quarrel that they walk into, if any.
fn Game.move(edit self, member: Member, edit events: List<Event>) -> Event? {
  claim is_move_right(old self, self, old events, events, result)
  claim does_no_favour(old self, self, result)

  // Nobody else has a turn.
  claim has_stepped(old self, self, result, member)
  claim every other in 0..band_size {
    other == member or got_to(self, result, other, (old @musicians)[other].spot)
  }

  claim every other in 0..band_size {
    is_promise_intact(old self, self, events, result, other, if other == member { 1 } else { 0 })
  }

  // They never walk in on an enemy whom they can see.
  claim if meeting_room(result) is some(room) {
    not (old @backstage).is_in_sight((old @musicians)[member].room, room)
  }

  from = @musicians[member].room
  enemies = @enemies_of(member)
  deeds = @musicians[member].act(@backstage, enemies)
  carry_out(member, deeds, edit @backstage, edit @notebook, edit events)

  room = @musicians[member].room
  if room == from { return none }

  // Either they came in by a swinging door, or they could see that nobody here is their enemy.
  spec was_in_sight = (old @backstage).is_in_sight(from, room)
  prove was_in_sight or any id, door in @backstage.arena.doors {
    door.joins(from, room) and @backstage.doors[id] is :swinging
  }

  present = present_in(@musicians, room)
  prove every a in 0..band_size {
    every b in 0..band_size {
      if was_in_sight and present.has[a] and present.has[b] { @band.trusts(a, b) }
    }
  }

  // A Game can't be passed on while enemies share a room, so this is given just some of its fields.
  outcome = hold_meeting(present, @backstage, edit @band, edit @musicians, edit @notebook)

  // No enemies are left together.
  prove every a in 0..band_size {
    every b in 0..band_size {
      if @musicians[a].room == @musicians[b].room { @band.trusts(a, b) }
    }
  }

  @settle(outcome, present, room)
}

fn hold_meeting(
  present: Group,
  backstage: Backstage,
  edit band: Band,
  edit musicians: List<Musician>,
  edit notebook: Notebook,
) -> Outcome {
  claim result == (old band).judge(present) and band == after_meeting(old band, present)

  // Enemies either make peace or are sent home.
  claim every each in musicians {
    if has_enemy_in(band, present, each.member) { each.is_home(backstage.arena) }
  }

  notebook.note_company(present)
  outcome = band.meet(present)
  if outcome is :quarrel(_, _) { break_up(edit musicians, band, backstage, present) }
  outcome
}

// A peace earns the manager a favour, and a quarrel costs them time.
fn Game.settle(edit self, outcome: Outcome, present: Group, room: RoomId) -> Event? {
  match outcome {
    :calm => none
    :peace(peace) => :peace(@earn_favour(peace, room))
    :quarrel(one, other) => {
      @quarrels += 1
      @time_left = max(@time_left - quarrel_time, 0s)
      :quarrel(Quarrel { one, other, present, room })
    }
  }
}

// The favour is owed by the one who's thanked, or else by the first go-between who owes none. There
// was only one feud in the room, so everyone there but the pair is a go-between.
fn Game.earn_favour(edit self, peace: Peace, room: RoomId) -> Reconciliation {
  claim result.peace == peace and result.room == room
  claim identical(self, Game { ..old self, owes_favour: @owes_favour })
  claim if @musicians[peace.one].room == room and @musicians[peace.other].room == room {
    are_favours_right(old self, self, none, :peace(result))
  }

  owed_instead_by: Member? = if @owes_favour[peace.go_between] {
    @musicians.first_where(
      each => each.room == room
        and each.member != peace.one
        and each.member != peace.other
        and not @owes_favour[each.member]
    )?.member
  } else {
    none
  }

  @owes_favour[owed_instead_by else peace.go_between] = true
  Reconciliation { peace, room, owed_instead_by }
}

fn carry_out(
  member: Member,
  deeds: [Deed],
  edit backstage: Backstage,
  edit notebook: Notebook,
  edit events: List<Event>,
) {
  claim has_only_deeds_added(old events, events)
  claim only_roadies_worked(old backstage, backstage, events)
  claim every event in events[(old events).size..] {
    event is :deed(who, deed) and who == member and deeds.has(deed)
  }

  claim every deed in deeds { events.has(:deed(member, deed)) }

  for deed in deeds {
    if deed is :calls_roadie(doors) { backstage.unlock(doors) }
    if deed is :avoids(enemy) { notebook.note_bond(member, enemy) }
    events.push(:deed(member, deed))
  }
}

fn Game.enemies_of(self, member: Member) -> List<Enemy> {
  claim every other in @musicians {
    @band.trusts(member, other.member)
      or result.has(Enemy { member: other.member, room: other.room })
  }

  claim every enemy in result {
    not @band.trusts(member, enemy.member) and enemy.room == @musicians[enemy.member].room
  }

  @musicians.filter_map(other => {
    if @band.trusts(member, other.member) {
      none
    } else {
      Enemy { member: other.member, room: other.room }
    }
  })
}

fn present_in(musicians: [Musician], room: RoomId) -> Group {
  claim every member in 0..band_size {
    result.has[member] == any each in musicians { each.member == member and each.room == room }
  }

  Group.of(musicians.filter_map(each => if each.room == room { each.member } else { none }))
}

// Everything else stops while the manager gets those with an enemy there back to their rooms.
fn break_up(edit musicians: List<Musician>, band: Band, backstage: Backstage, present: Group) {
  claim musicians.size == old musicians.size
  claim every at, each in musicians {
    each.member == (old musicians)[at].member
      and if has_enemy_in(band, present, each.member) {
        each.is_home(backstage.arena) and each.is_placed(backstage.arena) and each.promise is none
      } else {
        each == (old musicians)[at]
      }
  }

  for edit each in musicians {
    is_with_enemy = any other in 0..band_size {
      present.has[other] and not band.trusts(each.member, other)
    }

    if present.has[each.member] and is_with_enemy { each.storm_off(backstage) }
  }
}
