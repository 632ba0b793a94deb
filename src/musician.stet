// What one musician wants, what they know, and which way they go.
part musician_rules, turn_rules

import ./arena { Arena, DoorId, Haunt, RoomId, Spot, Step }
import ./backstage { Backstage }
import ./band { Member, band_size }
import ./habits { Habit, Routine, Want }
import ./route { Obstacles, has_way, is_cut_off, is_shortest, is_walk }

// The time that a musician takes over one turn, in which they take one step at most.
pub const pace = 6s

// How long they'll wait when they know of no way to what they want, or put up with being turned
// back.
pub const patience = 8m

// How long after a coffee it takes for the sight of the urn to tempt them again.
pub const coffee_lasts = 4m

// How long they stay in a room where they've promised to wait.
pub const promised_stay = 15m

// Where one of a musician's enemies really is, whether or not that can be seen. A list of them is
// in the roster's order.
pub data Enemy { member: Member, room: RoomId }

// Something that a musician can be seen to do.
pub type Deed =
  | sets_off(Want)
  | stays_put  // Their stay is up, and what they want next is in the same room.
  | spots_urn
  | avoids(Member)
  | finds_door_closed
  | calls_roadie(List<DoorId>)  // They want these doors opened.
  | gives_up(Want)
  | arrives(Haunt)  // They walk into the room that they promised.

pub type Musician {
  pub readonly member: Member,
  pub readonly routine: Routine,
  // The position in `routine` of what they want now, or of the habit that they dropped for a
  // promise.
  pub readonly habit_index: Size = 0,
  // Where they've promised to wait.
  pub readonly promise: Haunt? = none,
  pub readonly stay_left: Duration,
  pub readonly spot: Spot,
  pub readonly room: RoomId,
  // The steps that are left to `goal`, or none if they know of no way there.
  pub readonly route: List<Step>? = some([]),
  pub readonly patience_left: Duration = patience,
  pub readonly sated_for: Duration = 0s,
  // The time that they've spent on the way to what they want since an enemy first turned them back,
  // with that turn. It's 0s if none has.
  hindered_for: Duration = 0s,
  goal: Spot,
  // The doors that were closed when they last saw them, and the rooms where they can see an enemy.
  obstacles: Obstacles = Obstacles {},
  // The rooms where they could see an enemy when they chose their route.
  shunned: List<RoomId> = [],
  // The enemies whom they've been seen to avoid, and are still waiting for or going round.
  avoided: List<Member> = [],
}

pub fn Musician.new(member: Member, routine: Routine, backstage: Backstage) -> Musician {
  claim result.member == member
    and result.is_placed(backstage.arena)
    and result.is_home(backstage.arena)

  room = backstage.arena.room_for(:dressing(member))
  spot = backstage.arena.rooms[room].seat(member)
  Musician { member, routine, stay_left: routine[0].stay, spot, room, goal: spot }
}

pub fn Musician.want(self) -> Want {
  if @promise is some(haunt) { :haunt(haunt) } else { @routine[@habit_index].want }
}

pub fn Musician.drinks_coffee(self) -> Bool { @routine.any(habit => habit.want is :coffee) }

// Everyone can smell the coffee, and so knows where the urn is.
pub fn Musician.wanted_room(self, backstage: Backstage) -> RoomId {
  claim backstage.arena.admits(@member, result)
  claim if @promise is some(haunt) { backstage.arena.rooms[result].purpose == :haunt(haunt) }

  match @want() {
    :own_room => backstage.arena.room_for(:dressing(@member))
    :coffee => backstage.urn_room()
    :haunt(haunt) => backstage.arena.room_for(:haunt(haunt))
  }
}

fn Musician.wanted_seat(self, backstage: Backstage) -> Spot {
  backstage.arena.rooms[@wanted_room(backstage)].seat(@member)
}

// Coffee isn't poured while the urn is being carried.
pub fn Musician.is_content(self, backstage: Backstage) -> Bool {
  claim if @promise is not none { result == (@room == @wanted_room(backstage)) }

  @room == @wanted_room(backstage) and not (@want() is :coffee and backstage.urn is :carried)
}

// Takes a turn: looks around, and takes one step toward what they want. The rules that it claims
// are spelled out in turn_rules.stet.
pub fn Musician.act(edit self, backstage: Backstage, enemies: [Enemy]) -> List<Deed> {
  proved require @is_placed(backstage.arena)

  claim @member == old @member and @is_placed(backstage.arena)
  claim @spot == old @spot or backstage.is_open_step(old @spot, @spot)
  claim knows_what_they_see(old self, self, backstage, enemies, result)
  claim has_route_if_possible(self, backstage)
  claim never_dawdles(old self, self, result)
  claim is_route_kept_or_shortest(old self, self, backstage, result)
  claim gives_up_on_time(old self, self, backstage, enemies, result)
  claim stays_off_coffee(old self, self, result)
  claim runs_promise_down(old self, self, backstage)
  claim ends_promise_on_time(old self, self, backstage, result)
  claim tells_of_staying_put(old self, self, backstage, result)
  claim tells_of_arriving(old self, self, backstage, result)
  claim names_only_enemies_in_sight(self, enemies, result)
  claim remembers_who_was_named(old self, self, backstage, result)

  // These rule out the harms.
  claim shuns_enemies_in_sight(old self, self, backstage, enemies)
  claim opens_only_doors_on_route(self, result)
  claim explains_any_delay(old self, self, backstage, enemies, result)
  claim sets_off_only_to_leave(old self, self, backstage, result)

  var deeds = List<Deed>()
  if @reconsider(backstage) is some(change) { deeds.push(change) }

  setbacks = @choose_route(backstage, enemies)
  deeds.append(setbacks.deeds)
  if setbacks.is_turned_back or @hindered_for > 0s { @hindered_for += pace }
  @patience_left = if @route is none { @patience_left - pace } else { patience }

  if setbacks.is_turned_back and @hindered_for >= patience {
    deeds.append(@give_up(backstage, enemies))
  } else if @patience_left <= 0s {
    // They stand still while a roadie opens the doors, and give up if that wouldn't help.
    if @call_roadie(backstage, enemies) is some(call) { return deeds + call }
    deeds.append(@give_up(backstage, enemies))
  }

  if @take_step(backstage) is some(arrival) { deeds.push(arrival) }
  if @room == @wanted_room(backstage) { (@avoided, @hindered_for) = ([], 0s) }
  deeds
}

// Takes the next step of their route, if there is one, and tells if it's into a promised room.
fn Musician.take_step(edit self, backstage: Backstage) -> Deed? {
  proved require @is_placed(backstage.arena)

  claim @is_placed(backstage.arena)
  claim if old @route is some([step, ..]) {
    backstage.arena.is_step(old @spot, step) and @spot == step.to
  } else {
    @spot == old @spot
  }

  edit steps = @route else return none
  if steps.is_empty() { return none }
  (from, step) = (@room, steps.remove(0))
  (@spot, @room) = (step.to, step.room)
  haunt = try @promise
  if @room != from and @room == @wanted_room(backstage) { :arrives(haunt) } else { none }
}

// Lets a turn's time pass, and takes up another habit if their stay is up or the urn tempts them.
fn Musician.reconsider(edit self, backstage: Backstage) -> Deed? {
  claim match result {
    none => not is_stay_ending(old self, backstage)
      and identical(self, Musician { ..old self, stay_left: @stay_left, sated_for: @sated_for })
      and @stay_left == stay_after_turn(old self, backstage)
    some(:sets_off(want)) =>
      is_stay_ending(old self, backstage) and want == @want() and @room != @wanted_room(backstage)
    some(:stays_put) => is_stay_ending(old self, backstage) and @room == @wanted_room(backstage)
    some(:spots_urn) => old @sated_for <= 6s
      and old @want() is not :coffee
      and (old @promise is none or is_stay_ending(old self, backstage))
    else => false
  }

  claim result is none or (@promise is none and @patience_left == 8m and @hindered_for == 0s)
  claim @sated_for
    == if old @want() is :coffee and result is not none { 4m } else { max(old @sated_for - 6s, 0s) }

  // This comes first, so that the turn in which a coffee break ends doesn't count toward it.
  @sated_for = max(@sated_for - pace, 0s)

  var deed: Deed? = none
  if @is_content(backstage) {
    @stay_left -= pace
    if @stay_left <= 0s {
      @begin(@next_habit_index())
      deed = if @room == @wanted_room(backstage) { :stays_put } else { :sets_off(@want()) }
    }
  }

  // The urn takes the place of any habit that they've only just begun, and of the news of it.
  coffee_index = @temptation(backstage) else return deed
  @begin(coffee_index)
  :spots_urn
}

// After a quarrel they go straight to their own room, and start their routine again.
pub fn Musician.storm_off(edit self, backstage: Backstage) {
  claim @member == old @member and @is_placed(backstage.arena) and @is_home(backstage.arena)
  claim @sated_for == if old @want() is :coffee { 4m } else { old @sated_for }
  claim @promise is none

  @begin(0)
  @room = backstage.arena.room_for(:dressing(@member))
  @spot = backstage.arena.rooms[@room].seat(@member)
  (@goal, @route, @avoided) = (@spot, some([]), [])
}

// They drop their habit, or an earlier promise, to go and wait in that room.
pub fn Musician.promise_to_wait(edit self, haunt: Haunt, backstage: Backstage) {
  claim @promise == haunt
    and @stay_left == 15m
    and @patience_left == 8m
    and @habit_index == old @habit_index
  claim @sated_for == if old @want() is :coffee { 4m } else { old @sated_for }

  @drop_want()
  (@promise, @stay_left) = (haunt, promised_stay)
  @drop_stale_route(backstage)
}

// They take up the habit after the one that they dropped for their promise.
pub fn Musician.let_go(edit self, backstage: Backstage) {
  claim @promise is none and @habit_index == (old @habit_index + 1) % 3
  claim @sated_for == if old @want() is :coffee { 4m } else { old @sated_for }

  @begin(@next_habit_index())
  @drop_stale_route(backstage)
}

// They won't choose a route until their next turn, and mustn't seem to be on the old one meanwhile,
// or to be cut off from a room that they haven't tried for.
fn Musician.drop_stale_route(edit self, backstage: Backstage) {
  goal = @wanted_seat(backstage)
  if goal != @goal { (@goal, @route) = (@spot, some([])) }
}

pub fn Musician.next_habit_index(self) -> Size { (@habit_index + 1) % @routine.size }

fn Musician.begin(edit self, habit_index: Size) {
  @drop_want()
  (@habit_index, @stay_left) = (habit_index, @routine[habit_index].stay)
}

// Ends the coffee break or the promise that they're on, and any wait or turning back for it.
fn Musician.drop_want(edit self) {
  if @want() is :coffee { @sated_for = coffee_lasts }
  (@promise, @patience_left, @hindered_for) = (none, patience, 0s)
}

// The sight of the urn makes a coffee drinker skip to that part of their routine.
fn Musician.temptation(self, backstage: Backstage) -> Size? {
  if @want() is :coffee or @sated_for > 0s or @promise is not none { return none }
  coffee_index = try @routine.find_where(habit => habit.want is :coffee)
  if backstage.is_in_sight(@room, backstage.urn_room()) { coffee_index } else { none }
}

// Has the doors opened that are closed on their way. Returns that call, and then anyone new whom
// they still have to go round, or none if an enemy would block every way even so.
fn Musician.call_roadie(edit self, backstage: Backstage, enemies: [Enemy]) -> List<Deed>? {
  proved require @is_placed(backstage.arena) and @may_go_to(backstage.arena, @goal)
  proved require sees_enemies(backstage, @room, enemies, @obstacles)

  claim if result is none { identical(self, old self) }
  claim @is_placed(backstage.arena)
  claim @spot == old @spot and @obstacles.rooms == old @obstacles.rooms
  claim if result is some(deeds) {
    deeds.first() is some(:calls_roadie(doors))
      and then_names_enemies(old self, self, enemies, deeds)
      and is_delay_explained(self, backstage.arena, enemies, Obstacles {})
      and @shunned == @obstacles.rooms
      and @route is some(steps)
      and is_shortest(backstage.arena, @spot, @goal, @obstacles, steps)
      and is_shortest(backstage.arena, @spot, @goal, Obstacles { rooms: @obstacles.rooms }, steps)
      and @goal == old @goal
      and @habit_index == old @habit_index
      and @promise == old @promise
      and @stay_left == old @stay_left
      and @sated_for == old @sated_for
      and @hindered_for == old @hindered_for
      and (every door in doors {
        any step in steps { step.door == door }
      })
      and every door: DoorId {
        @obstacles.doors.has(door) == ((old @obstacles.doors).has(door) and not doors.has(door))
      }
  }

  enemies_only = Obstacles { rooms: @obstacles.rooms }
  steps = try @find_way(backstage, @goal, enemies_only)
  doors = steps.filter_map(step => step.door).filter(door => @obstacles.doors.has(door))
  @obstacles.doors.retain(door => not doors.has(door))
  proof route.obstacles_never_help(
    backstage.arena,
    @spot,
    @goal,
    enemies_only,
    @obstacles,
    steps.size - 1,
  )
  (@route, @shunned, @patience_left) = (steps, @obstacles.rooms, patience)

  // A roadie would have opened the doors on any way.
  var deeds: List<Deed> = [:calls_roadie(doors)]
  if @blame(backstage, enemies, Obstacles {}) is some(enemy) { deeds.push(:avoids(enemy)) }
  deeds
}

// They go on to their next habit, and look for a way to it. Returns that they gave up, and then
// anyone new whom they have to wait for or go round.
fn Musician.give_up(edit self, backstage: Backstage, enemies: [Enemy]) -> List<Deed> {
  proved require @is_placed(backstage.arena)
  proved require sees_enemies(backstage, @room, enemies, @obstacles)

  claim @is_placed(backstage.arena) and result.first() == :gives_up(old @want())
  claim then_names_enemies(old self, self, enemies, result)
  claim is_delay_explained(self, backstage.arena, enemies, Obstacles { doors: @obstacles.doors })
  claim has_dropped_want(old self, self)
  claim @spot == old @spot and @obstacles == old @obstacles and @shunned == @obstacles.rooms
  claim is_bound_for_seat(self, backstage)
  claim if @route is some(steps) {
    is_shortest(backstage.arena, @spot, @goal, @obstacles, steps)
  }

  var deeds: List<Deed> = [:gives_up(@want())]
  @begin(@next_habit_index())
  goal = @wanted_seat(backstage)
  (@goal, @route, @shunned) = (goal, @find_way(backstage, goal, @obstacles), @obstacles.rooms)
  if @blame(backstage, enemies, @closed_doors()) is some(enemy) { deeds.push(:avoids(enemy)) }
  deeds
}

// What they know after looking at the rooms that are in sight, and at those rooms' doors.
fn Musician.look(self, backstage: Backstage, enemies: [Enemy]) -> Obstacles {
  claim sees_enemies(backstage, @room, enemies, result)
  claim every door: DoorId {
    result.doors.has(door) == seems_closed(self, backstage, door)
  }

  var seen = Obstacles {}
  for id, door in backstage.arena.doors {
    is_closed = backstage.doors[id] is :closed
    was_closed = @obstacles.doors.has(id)
    if not is_closed and not was_closed { continue }
    is_in_sight = backstage.is_in_sight(@room, door.one) or backstage.is_in_sight(@room, door.other)
    if (if is_in_sight { is_closed } else { was_closed }) { seen.doors.push(id) }
  }

  for enemy in enemies {
    if backstage.is_in_sight(@room, enemy.room) { seen.rooms.push(enemy.room) }
  }

  seen
}

// What got in a musician's way as they chose their route.
data Setbacks {
  // What made them leave their route, if it was blocked, and then anyone new whom they have to wait
  // for or go round.
  deeds: List<Deed>,
  // Whether it was an enemy who made them leave it.
  is_turned_back: Bool,
}

// They keep to a route when an enemy goes out of sight, or they would turn back at the first
// corner, but not once they see that the enemy has left.
fn Musician.choose_route(edit self, backstage: Backstage, enemies: [Enemy]) -> Setbacks {
  proved require @is_placed(backstage.arena)

  claim @room == old @room and @is_placed(backstage.arena) and @may_go_to(backstage.arena, @goal)
  claim sees_enemies(backstage, @room, enemies, @obstacles)
  claim every door: DoorId {
    @obstacles.doors.has(door) == seems_closed(old self, backstage, door)
  }

  claim is_bound_for_seat(self, backstage)
  claim every deed in result.deeds {
    deed is :finds_door_closed or (deed is :avoids(member) and is_seen(member, enemies, @obstacles))
  }

  claim result.is_turned_back == is_headed_off(old self, backstage, enemies)
  claim every member in @avoided {
    result.deeds.has(:avoids(member)) or (old @avoided).has(member)
  }

  claim keeps_route(old self, self, backstage)
    or is_delay_explained(self, backstage.arena, enemies, Obstacles { doors: @obstacles.doors })
  claim if keeps_route(old self, self, backstage) {
    @route == old @route and @shunned == old @shunned
  } else if @route is some(steps) {
    is_shortest(backstage.arena, @spot, @goal, @obstacles, steps) and @shunned == @obstacles.rooms
  } else {
    is_cut_off(backstage.arena, @spot, @goal, @obstacles)
  }

  seen = @look(backstage, enemies)
  goal = @wanted_seat(backstage)
  blocked = if @route is some(steps) {
    steps.first_where(step => not seen.allow(step))
  } else {
    none
  }

  var deeds = List<Deed>(), is_turned_back = false
  if goal == @goal and blocked is some(step) {
    setback = reason_against(step, seen, enemies)
    if setback is :avoids(enemy) {
      @avoided.push_unique(enemy)
      is_turned_back = true
    }

    deeds.push(setback)
  }

  has_news = if @route is none { seen != @obstacles } else { seen.doors != @obstacles.doors }
  has_cleared =
    @shunned.any(room => backstage.is_in_sight(@room, room) and not seen.rooms.has(room))
  must_choose = goal != @goal or blocked is not none or has_news or has_cleared
  if must_choose {
    (@route, @shunned) = (@find_way(backstage, goal, seen), seen.rooms)
  }

  (@goal, @obstacles) = (goal, seen)

  // While they wait, one enemy can take another's place with no change to the obstacles.
  if (must_choose or @route is none)
      and @blame(backstage, enemies, @closed_doors()) is some(enemy) {
    deeds.push(:avoids(enemy))
  }

  Setbacks { deeds, is_turned_back }
}

// Compares the route that they've just chosen with the one that only the `closed` doors would
// leave. If it's worse, returns the first enemy on that way, unless they were avoiding that one
// already.
fn Musician.blame(edit self, backstage: Backstage, enemies: [Enemy], closed: Obstacles) -> Member? {
  proved require every room in @obstacles.rooms {
    any enemy in enemies { enemy.room == room }
  }

  proved require closed.rooms.is_empty()
    and is_unbeaten(backstage.arena, @spot, self, Obstacles { ..closed, rooms: @obstacles.rooms })

  claim identical(self, Musician { ..old self, avoided: @avoided })
  claim if result is some(member) { is_seen(member, enemies, @obstacles) }
  claim every member in @avoided { result == member or (old @avoided).has(member) }
  claim is_delay_explained(self, backstage.arena, enemies, closed)

  if @obstacles.rooms.is_empty() {
    @avoided.clear()
    return none
  }

  in_sight = enemies.filter(enemy => @obstacles.rooms.has(enemy.room))
  direct = route.shortest(backstage.arena, @spot, @goal, closed)
  @avoided = @avoided.filter(
    member => in_sight.any(
      enemy => enemy.member == member and @is_kept_out_of(enemy.room, backstage, direct)
    )
  )

  steps = try direct
  spec known = Obstacles { ..closed, rooms: @obstacles.rooms }
  spec most = if @route is some(own) { own.size - 1 } else { steps.size }
  proof route.detour_has_a_cause(backstage.arena, @spot, @goal, closed, known, steps, most)

  if not is_shorter(direct, @route) { return none }
  step = try steps.first_where(each => @obstacles.rooms.has(each.room))
  enemy = try in_sight.first_where(each => each.room == step.room)
  if @avoided.has(enemy.member) { return none }
  @avoided.push(enemy.member)
  enemy.member
}

fn Musician.closed_doors(self) -> Obstacles { Obstacles { doors: @obstacles.doors } }

// The room is on the direct way, or they'd have a better route if it were clear.
fn Musician.is_kept_out_of(self, room: RoomId, backstage: Backstage, direct: List<Step>?) -> Bool {
  if direct is some(steps) and steps.any(step => step.room == room) { return true }
  rest = Obstacles { ..@obstacles, rooms: @obstacles.rooms.filter(each => each != room) }
  is_shorter(route.shortest(backstage.arena, @spot, @goal, rest), @route)
}

// Any route is shorter than none.
fn is_shorter(one: List<Step>?, other: List<Step>?) -> Bool {
  steps = one else return false
  if other is some(longer) { steps.size < longer.size } else { true }
}

fn Musician.find_way(self, backstage: Backstage, goal: Spot, obstacles: Obstacles) -> List<Step>? {
  proved require @may_go_to(backstage.arena, @spot) and @may_go_to(backstage.arena, goal)

  claim if result is some(steps) {
    is_shortest(backstage.arena, @spot, goal, obstacles, steps)
      and every step in steps { backstage.arena.admits(@member, step.room) }
  }

  claim if result is none { is_cut_off(backstage.arena, @spot, goal, obstacles) }

  steps = try route.shortest(backstage.arena, @spot, goal, obstacles)
  proof route.keeps_out_of_dressing_rooms(backstage.arena, @spot, goal, obstacles, steps, @member)
  steps
}

fn reason_against(step: Step, seen: Obstacles, enemies: [Enemy]) -> Deed {
  enemy = enemies.first_where(each => each.room == step.room and seen.rooms.has(each.room))
  if enemy is some(found) { :avoids(found.member) } else { :finds_door_closed }
}
