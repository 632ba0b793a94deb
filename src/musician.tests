import random
import ./arena { Direction, Hall }
import ./backstage { DoorState }

// It has no coffee, since the urn would tempt them off any route through Catering.
const routine: Routine = [
  Habit { want: :own_room, stay: 1m },
  Habit { want: :haunt(:stage), stay: 2m },
  Habit { want: :haunt(:dock), stay: 3m },
]

// One musician, and enemies who stand still. Every door starts swinging.
type Solo {
  backstage: Backstage,
  musician: Musician,
  enemies: List<Enemy> = [],
  deeds: List<Deed> = [],
}

fn Solo.new(seed: Int) -> Solo {
  var rng = random.new(seed)
  var backstage = Backstage.generate(edit rng)
  for door in 0..backstage.doors.size { backstage.set_door(door, :swinging) }
  Solo { musician: Musician.new(0, routine, backstage), backstage }
}

fn Solo.run(edit self, time: Duration) {
  for _ in 0..time / pace { @deeds.append(@musician.act(@backstage, @enemies)) }
}

// Opens the doors that these deeds call a roadie for, as the game would, and returns them.
fn Solo.send_roadie(edit self, deeds: [Deed]) -> List<DoorId>? {
  some(:calls_roadie(doors)) = deeds.first_where(deed => deed is :calls_roadie(_)) else return none
  @backstage.unlock(doors)
  doors
}

// The steps through doors that are left on the musician's route.
fn Solo.crossings(self) -> List<Step> {
  (@musician.route else []).filter(step => step.door is not none)
}

fn Solo.own_door(self) -> DoorId {
  room = @backstage.arena.room_for(:dressing(0))
  @backstage.arena.doors.find_where(door => door.one == room) else panic("it has a door")
}

fn Solo.stage(self) -> RoomId { @backstage.arena.room_for(:haunt(:stage)) }

// Runs until the musician gets to the stage, and returns the doors that they went through.
fn Solo.walk_to_stage(edit self) -> List<DoorId> {
  var doors = List<DoorId>()
  for _ in 0..200 {
    before = @musician.spot
    @run(pace)
    for direction in Direction.all {
      step = @backstage.arena.step(before, direction) else continue
      if step.to == @musician.spot and step.door is some(door) { doors.push(door) }
    }

    if @musician.room == @stage() { return doors }
  }

  panic("they didn't get to the stage")
}

// In this arena, the way from the dressing room to the stage goes along several halls.
fn on_the_way() -> Solo {
  var solo = Solo.new(long_way_seed)
  solo.run(1m)
  solo
}

const long_way_seed = 3

test "a musician goes round their routine" (seed: u32) {
  var solo = Solo.new(seed)
  solo.run(1m - pace)
  expect solo.deeds.is_empty()
  solo.run(30m)
  expect solo.deeds[..3]
    == [:sets_off(:haunt(:stage)), :sets_off(:haunt(:dock)), :sets_off(:own_room)]
}

test "a stay is counted from when they arrive" (seed: u32) {
  var solo = Solo.new(seed)
  _ = solo.walk_to_stage()
  solo.run(2m - pace)
  expect solo.musician.want() == :haunt(:stage) and solo.musician.room == solo.stage()
  solo.run(pace)
  expect solo.musician.want() == :haunt(:dock)
}

test "a closed door keeps a musician in until it's opened" (seed: u32) {
  var solo = Solo.new(seed)
  solo.backstage.set_door(solo.own_door(), :closed)
  home = solo.musician.spot
  solo.run(5m)
  expect solo.musician.spot == home and solo.musician.route is none

  solo.backstage.set_door(solo.own_door(), :swinging)
  _ = solo.walk_to_stage()
}

test "a door that was closed out of sight is found on the way, and then gone round" {
  var solo = on_the_way()
  planned = solo.crossings()
  door = planned[2].door else panic("it's a crossing")
  expect solo.backstage.arena.joins_halls(solo.backstage.arena.doors[door])
  solo.backstage.set_door(door, :closed)
  solo.run(pace)
  expect solo.crossings().has(planned[2])
  expect not solo.walk_to_stage().has(door)
  expect solo.deeds.has(:finds_door_closed)

  // They don't see it opened again, so they still think that it's closed.
  solo.backstage.set_door(door, :swinging)
  solo.run(pace)
  expect solo.musician.obstacles.doors == [door]
}

test "a musician walks in on an enemy behind a swinging door" (seed: u32) {
  var solo = Solo.new(seed)
  solo.enemies = [Enemy { member: 3, room: solo.stage() }]
  _ = solo.walk_to_stage()
}

test "an enemy behind a propped door is waited out" (seed: u32) {
  var solo = Solo.new(seed)
  solo.enemies = [Enemy { member: 3, room: solo.stage() }]
  for id, door in copy solo.backstage.arena.doors {
    if door.beyond(solo.stage()) is not none { solo.backstage.set_door(id, :propped) }
  }

  for _ in 0..7m / pace {
    solo.run(pace)
    expect solo.musician.room != solo.stage()
  }

  expect solo.musician.route is none and solo.deeds.has(:avoids(3))
  solo.enemies = []
  _ = solo.walk_to_stage()
}

test "someone who waits too long for an enemy to leave gives up" (seed: u32) {
  var solo = Solo.new(seed)
  solo.backstage.set_door(solo.own_door(), :propped)
  solo.enemies = [Enemy { member: 3, room: solo.backstage.arena.doors[solo.own_door()].other }]
  solo.run(1m + patience - pace * 2)
  expect solo.musician.want() == :haunt(:stage)
  solo.run(pace)
  expect solo.deeds.last() == :gives_up(:haunt(:stage)) and solo.musician.want() == :haunt(:dock)
}

// The manager carries the urn to the hall outside the musician's door.
fn Solo.bring_urn(edit self) { @carry_urn_to(@backstage.arena.doors[@own_door()].other) }

fn Solo.carry_urn_to(edit self, room: RoomId) {
  plan = copy @backstage.arena
  if @backstage.urn is not :carried { @backstage.toggle_urn() }
  for step in route.shortest(plan, @backstage.manager, plan.rooms[room].seat(1), Obstacles {})
      else panic("there's a way") {
    way = Direction.all.first_where(each => plan.step(@backstage.manager, each) == step)
      else panic("it's a step")
    @backstage.walk(way)
  }
}

test "the urn tempts through a propped door, and is followed until it's put down" (seed: u32) {
  var solo = Solo.new(seed)
  solo.musician.routine[2].want = :coffee
  solo.bring_urn()
  solo.run(30s)
  expect solo.deeds.is_empty()

  solo.backstage.set_door(solo.own_door(), :propped)
  solo.run(20m)
  expect solo.deeds == [:spots_urn] and solo.musician.room == solo.backstage.manager_room()

  solo.backstage.toggle_urn()
  solo.run(3m)
  expect solo.deeds == [:spots_urn, :sets_off(:own_room)]

  // It's still in sight of the dressing room, but they've only just had a cup.
  solo.musician.stay_left = 1h
  solo.run(4m - pace)
  expect solo.musician.want() is :own_room
  solo.run(pace)
  expect solo.musician.want() is :coffee
}

test "someone who doesn't drink coffee ignores the urn" (seed: u32) {
  var solo = Solo.new(seed)
  solo.bring_urn()
  solo.backstage.set_door(solo.own_door(), :propped)
  solo.run(20m)
  expect not solo.deeds.has(:spots_urn)
}

test "an enemy who's seen on the way is gone round, by the shortest way that's left" {
  // The enemy is in each room along the route in turn, behind a propped door.
  var detours = 0
  for seed in 0..30 {
    var start = Solo.new(seed)
    start.run(1m)
    for crossing in start.crossings() {
      var solo = copy start
      solo.enemies = [Enemy { member: 3, room: crossing.room }]
      solo.backstage.set_door(crossing.door else panic("it's a crossing"), :propped)
      var from = solo.musician.spot
      while not solo.deeds.has(:avoids(3)) {
        from = solo.musician.spot
        solo.run(pace)
        expect solo.musician.room != crossing.room
      }

      plan = solo.backstage.arena
      best = route.shortest(plan, from, plan.rooms[solo.stage()].seat(0), Obstacles {
        rooms: [crossing.room],
      })

      expect solo.musician.route.map(steps => steps.size + 1) == best.map(steps => steps.size + 0)
      if best is not none { detours += 1 }
    }
  }

  expect detours > 0
}

// The musician has found a door closed, and is on the way round. In this arena that's 6 steps more.
fn on_a_detour() -> (Solo, DoorId) {
  var solo = Solo.new(4)
  solo.run(1m)
  door = solo.crossings()[2].door else panic("it's a crossing")
  solo.backstage.set_door(door, :closed)
  while not solo.deeds.has(:finds_door_closed) { solo.run(pace) }
  (solo, door)
}

test "someone on a detour turns back for a door that they see opened again" {
  var (solo, door) = on_a_detour()
  expect solo.musician.route is not none and not solo.crossings().any(step => step.door == door)

  solo.backstage.set_door(door, each(DoorState.swinging, DoorState.propped))
  expect solo.walk_to_stage().has(door)
}

test "someone on a detour turns back when they see the enemy leave" {
  var solo = Solo.new(4)
  solo.run(1m)
  crossing = solo.crossings()[2]
  door = crossing.door else panic("it's a crossing")
  solo.backstage.set_door(door, :propped)
  solo.enemies = [Enemy { member: 3, room: crossing.room }]
  while not solo.deeds.has(:avoids(3)) { solo.run(pace) }
  expect solo.musician.route is not none and not solo.crossings().has(crossing)

  solo.enemies = []
  expect solo.backstage.is_in_sight(solo.musician.room, crossing.room)
  expect solo.walk_to_stage().has(door)
}

test "the roadie opens the closed doors on the way, and no others" {
  var (solo, _) = on_a_detour()
  exits = solo.backstage.doors_of(solo.musician.room)
  for door in exits { solo.backstage.set_door(door, :closed) }
  solo.run(patience)
  some(:calls_roadie([opened])) = solo.deeds.last() else panic("they didn't ask for one door")
  expect solo.crossings()[0].door == opened
  expect exits.size > 1 and solo.musician.obstacles.doors == exits.filter(door => door != opened)
}

fn Backstage.doors_of(self, room: RoomId) -> List<DoorId> {
  var ids = List<DoorId>()
  for id, door in @arena.doors {
    if door.one == room or door.other == room { ids.push(id) }
  }

  ids
}

fn Solo.rooms_in_sight(self, room: RoomId) -> Set<RoomId> {
  var rooms = Set.of([room])
  for id in @backstage.doors_of(room) {
    door = @backstage.arena.doors[id]
    if @backstage.doors[id] is :propped { rooms.extend([door.one, door.other]) }
  }

  rooms
}

// A plain model of what someone in `room` knows, given the doors that they believed to be closed.
fn knowledge(solo: Solo, room: RoomId, believed: Set<DoorId>) -> (Set<DoorId>, List<RoomId>) {
  in_sight = solo.rooms_in_sight(room)
  var closed = copy believed
  for seen in in_sight {
    for id in solo.backstage.doors_of(seen) {
      if solo.backstage.doors[id] is :closed {
        closed.add(id)
      } else {
        closed.retain(it => it != id)
      }
    }
  }

  (closed, solo.enemies.map(enemy => enemy.room).filter(each => in_sight.has(each)))
}

// Mostly works a door, near the musician as often as not. Otherwise it puts one enemy in up to
// three rooms at once, so as to leave few ways round.
fn Solo.work_door_or_scatter_enemy(edit self, edit rng: random.Rng) {
  plan = copy @backstage.arena
  near = @backstage.doors_of(@musician.room)
  door = if rng.below(2) == 0 { near[rng.below(near.size)] } else { rng.below(plan.doors.size) }
  if rng.below(4) > 0 {
    return @backstage.set_door(door, DoorState.all[rng.below(3)])
  }

  rooms = [plan.doors[door].one, plan.doors[door].other, rng.below(plan.rooms.size)]
  @enemies = rooms.filter(room => room != @musician.room).map(room => Enemy { member: 3, room })
}

// Works a door, or moves the urn or one of three enemies, mostly close to the musician.
fn Solo.change_one_thing_nearby(edit self, edit rng: random.Rng) {
  plan = copy @backstage.arena
  near = @backstage.doors_of(@musician.room)
  id = if rng.below(4) > 0 { near[rng.below(near.size)] } else { rng.below(plan.doors.size) }
  room = plan.doors[id].beyond(@musician.room) else plan.doors[id].one
  match rng.below(6) {
    0 => @backstage.set_door(id, :closed)
    1 => @backstage.set_door(id, if rng.below(4) > 0 { :propped } else { :swinging })
    2 => if plan.rooms[room].purpose is not :dressing(_) { @carry_urn_to(room) }
    else => {
      member: Member = 1 + rng.below(3)
      @enemies.retain(enemy => enemy.member != member)
      @enemies.push(Enemy { member, room })
      @enemies.sort_by(enemy => enemy.member)
    }
  }
}

// Puts an enemy somewhere on the musician's way, or none anywhere.
fn Solo.put_enemy_on_route(edit self, edit rng: random.Rng) {
  ahead = @crossings().map(step => step.room).filter(room => room != @musician.room)
  @enemies = rng.sample(ahead, min(ahead.size, rng.below(2))).map(room => Enemy { member: 3, room })
}

// Puts an enemy in the next room on the musician's way, in plain sight, or takes them away if the
// musician is waiting.
fn Solo.show_enemy_in_next_room(edit self) {
  @enemies.clear()
  step = copy @crossings().first() else return
  door = step.door else panic("it's a crossing")
  if @backstage.doors[door] is :swinging { @backstage.set_door(door, :propped) }
  @enemies.push(Enemy { member: 3, room: step.room })
}

// The whole of the route that a musician has just followed, with the step that they took.
fn Solo.route_from(self, start: Spot) -> List<Step>? {
  rest = try @musician.route
  if @musician.spot == start { return rest }
  taken = Direction.all
      .filter_map(way => @backstage.arena.step(start, way))
      .first_where(step => step.to == @musician.spot and step.room == @musician.room)
    else panic("they jumped")
  [taken] + rest
}

fn length(steps: List<Step>?) -> Int? { steps.map(each => Int(each.size)) }

type Blocker = door | enemy

// The first thing that the musician knows to block their route, unless it led to some other goal.
fn Solo.blocker(self, was: Musician, goal: Spot) -> Blocker? {
  if was.goal != goal { return none }
  (closed, rooms) = knowledge(self, was.room, Set.of(was.obstacles.doors))
  known = Obstacles { doors: closed.keys(), rooms }
  step = try (was.route else []).first_where(each => not known.allow(each))
  if rooms.has(step.room) { :enemy } else { :door }
}

// A plain count of a musician's turns on one errand, from the one in which they were first turned
// back. It's 0 if they haven't been.
type Hindrance { turns: Int = 0 }

// Counts a turn, and returns whether they have to give up in it.
fn Hindrance.count(edit self, blocker: Blocker?) -> Bool {
  if @turns > 0 or blocker == :enemy { @turns += 1 }
  blocker == :enemy and @turns >= 80
}

// A turn that the musician has just taken, with what they should have known in it.
data Turn {
  was: Musician,
  deeds: List<Deed>,
  known: Obstacles,
  // Where they were bound, before any giving up.
  goal: Spot,
  // Their route, with the step that they took.
  taken: List<Step>?,
}

fn Solo.take_turn(edit self, believed: Set<DoorId>) -> Turn {
  was = copy @musician
  (closed, rooms) = knowledge(self, was.room, believed)
  deeds = @musician.act(@backstage, @enemies)
  goal = if deeds.any(deed => deed is :gives_up(_)) { was.goal } else { @musician.goal }
  known = Obstacles { doors: closed.keys(), rooms }
  Turn { taken: @route_from(was.spot), was, deeds, known, goal }
}

// Their last deed, apart from naming an enemy.
fn Turn.decision(self) -> Deed? { @deeds.last_where(deed => deed is not :avoids(_)) }

// A plain model of when a musician keeps a route, chooses another, or runs out of patience.
type RouteModel {
  believed: Set<DoorId> = Set(),
  shunned: List<RoomId> = [],
  waited: Duration = 0s,
  hindrance: Hindrance = Hindrance {},
}

// What the model had the musician do in a turn.
type Course = kept | chose_as_long | chose_other_length | called_roadie | gave_up

// Takes in what they see in this turn, and returns whether they should keep their route.
fn RouteModel.look(edit self, solo: Solo, turn: Turn) -> Bool {
  (was, known, closed) = (turn.was, turn.known, Set.of(turn.known.doors))
  has_left =
    @shunned.any(room => solo.rooms_in_sight(was.room).has(room) and not known.rooms.has(room))
  has_news = turn.goal != was.goal or closed != @believed or has_left
  is_kept = not has_news and was.route is some(steps) and steps.all(step => known.allow(step))
  @believed = closed
  if not is_kept { @shunned = known.rooms }
  is_kept
}

fn RouteModel.check_giving_up(edit self, solo: Solo, turn: Turn) -> Course {
  (plan, now) = (solo.backstage.arena, solo.musician)
  next = plan.rooms[now.wanted_room(solo.backstage)].seat(0)
  expect turn.decision() is some(:gives_up(_)) and now.habit_index == turn.was.next_habit_index()
  expect length(turn.taken) == length(route.shortest(plan, turn.was.spot, next, turn.known))
  (@waited, @hindrance) = (0s, Hindrance {})
  :gave_up
}

// They call a roadie if that would leave a way, and otherwise give up.
fn RouteModel.check_end_of_wait(edit self, edit solo: Solo, turn: Turn) -> Course {
  enemies_only = Obstacles { rooms: turn.known.rooms }
  way = route.shortest(solo.backstage.arena, turn.was.spot, turn.goal, enemies_only)
    else return @check_giving_up(solo, turn)
  opened = way.filter_map(step => step.door).filter(door => @believed.has(door))
  expect turn.decision() == :calls_roadie(opened) and turn.taken == way
  _ = solo.send_roadie(turn.deeds)
  @believed.retain(door => not opened.has(door))
  @waited = 0s
  :called_roadie
}

fn Turn.check_new_route(self, best: List<Step>?) -> Course {
  expect length(@taken) == length(best) and (@taken else []).all(step => @known.allow(step))
  expect not @deeds.any(deed => deed is :calls_roadie(_) | :gives_up(_))
  if length(@taken) == length(@was.route) { :chose_as_long } else { :chose_other_length }
}

// Has the musician take a turn, and holds it to the model.
fn RouteModel.check_turn(edit self, edit solo: Solo) -> Course {
  turn = solo.take_turn(@believed)
  blocker = solo.blocker(turn.was, turn.goal)
  expect turn.deeds.has(:finds_door_closed) == (blocker == :door)
  if blocker == :enemy { expect turn.deeds.has(:avoids(3)) }

  is_kept = @look(solo, turn)
  best = route.shortest(solo.backstage.arena, turn.was.spot, turn.goal, turn.known)
  if turn.deeds.any(deed => deed is :sets_off(_) | :stays_put) { @waited = 0s }
  @waited = if best is none { @waited + pace } else { 0s }
  is_worn_out = @hindrance.count(blocker)
  course = if is_worn_out {
    @check_giving_up(solo, turn)
  } else if @waited == 8m {
    @check_end_of_wait(edit solo, turn)
  } else if is_kept {
    expect turn.taken == turn.was.route
    Course.kept
  } else {
    turn.check_new_route(best)
  }

  now = solo.musician
  if now.room == now.wanted_room(solo.backstage) { @hindrance = Hindrance {} }
  expect Set.of(now.obstacles.doors) == @believed
  ahead = if is_worn_out { turn.taken } else { best }
  if ahead is some([_, ..]) { expect now.spot != turn.was.spot }
  course
}

test "whatever the doors and enemies do, a route is kept, or is the shortest they know" {
  var courses = List<Course>()
  for seed in 0..16 {
    var solo = Solo.new(seed), rng = random.new(seed), model = RouteModel {}
    for turn in 0..600 {
      // Quiet spells let their patience run out.
      if turn % 200 < 100 and rng.below(2) == 0 { solo.work_door_or_scatter_enemy(edit rng) }
      courses.push(model.check_turn(edit solo))
    }
  }

  expect courses.count(each => each is :called_roadie) > 5
  expect courses.count(each => each is :gave_up) > 5
  expect courses.count(each => each is :chose_other_length) > 100
}

// This says nothing of when a route is chosen, so it holds whatever the reasons for keeping one.
test "nobody goes a longer way than one that was clear when they last saw it" (seed: u32) {
  var solo = Solo.new(seed), rng = random.new(seed)
  var believed = Set<DoorId>(), doubtful = List<RoomId>()
  plan = copy solo.backstage.arena
  for door in 0..plan.doors.size { solo.backstage.set_door(door, :propped) }
  for _ in 0..600 {
    if rng.below(4) == 0 { solo.work_door_or_scatter_enemy(edit rng) }
    if rng.below(4) == 0 { solo.put_enemy_on_route(edit rng) }
    was = copy solo.musician
    (closed, rooms) = knowledge(solo, was.room, believed)
    doubtful = doubtful.filter(room => not solo.rooms_in_sight(was.room).has(room)) + rooms
    believed = closed
    deeds = solo.musician.act(solo.backstage, solo.enemies)
    if solo.send_roadie(deeds) is some(opened) { believed.retain(door => not opened.has(door)) }

    known = Obstacles { doors: believed.keys(), rooms: doubtful }
    clear = route.shortest(plan, was.spot, solo.musician.goal, known) else continue
    expect length(solo.route_from(was.spot)) is some(steps) and steps <= clear.size
  }
}

test "a closed door is blamed on the door, and doesn't give away who is behind it" {
  var solo = on_the_way()
  crossing = solo.crossings().last() else panic("the stage has a door")
  solo.backstage.set_door(crossing.door else panic("it's a crossing"), :closed)
  solo.enemies = [Enemy { member: 3, room: crossing.room }]
  while solo.deeds.size < 2 { solo.run(pace) }
  expect solo.deeds == [:sets_off(:haunt(:stage)), :finds_door_closed]
}

test "only the end of a coffee break puts someone off coffee, for four minutes" {
  var solo = Solo.new(1)
  solo.musician.routine[2].want = :coffee
  solo.musician.begin(1)
  solo.musician.begin(2)
  expect solo.musician.sated_for == 0s
  solo.musician.begin(0)
  expect solo.musician.sated_for == 4m
}

test "carrying the urn doesn't stretch any other stay" {
  var solo = Solo.new(1)
  solo.backstage.toggle_urn()
  solo.run(1m)
  expect solo.deeds == [:sets_off(:haunt(:stage))]
}

test "a door on the way to something that they no longer want doesn't put them out" {
  var solo = on_the_way()
  solo.backstage.set_door(solo.crossings()[0].door else panic("it's a crossing"), :closed)
  solo.musician.begin(0)
  solo.run(pace)
  expect not solo.musician.obstacles.doors.is_empty() and not solo.deeds.has(:finds_door_closed)
}

// The route that a musician chose, and the one that they'd have chosen with no enemy in sight.
data Choice { taken: List<Step>?, direct: List<Step>? }

// The first in the roster of those in the first room on this way that has any.
fn first_met(steps: List<Step>?, in_sight: [Enemy]) -> Member? {
  step = try (steps else []).first_where(each => in_sight.any(enemy => enemy.room == each.room))
  in_sight.filter(enemy => enemy.room == step.room).map(enemy => enemy.member).min()
}

// The routes that were chosen in the turn that took the musician on from `was`.
fn Solo.choices(self, was: Musician, deeds: [Deed]) -> List<Choice> {
  (plan, goal, taken) = (@backstage.arena, @musician.goal, @route_from(was.spot))
  (closed, rooms) = knowledge(self, was.room, Set.of(was.obstacles.doors))
  doors = Obstacles { doors: closed.keys() }
  if deeds.any(deed => deed is :calls_roadie(_) | :gives_up(_)) {
    wanted = plan.rooms[was.wanted_room(@backstage)].seat(0)
    dropped = route.shortest(plan, was.spot, wanted, Obstacles { ..doors, rooms })
    left_closed = if deeds.any(deed => deed is :gives_up(_)) { doors } else { Obstacles {} }
    return [
      Choice { taken: dropped, direct: route.shortest(plan, was.spot, wanted, doors) },
      Choice { taken, direct: route.shortest(plan, was.spot, goal, left_closed) },
    ]
  }

  has_left = was.shunned.any(room => @rooms_in_sight(was.room).has(room) and not rooms.has(room))
  has_news = goal != was.goal or closed != Set.of(was.obstacles.doors) or has_left
  if taken is not none and taken == was.route and not has_news { return [] }
  [Choice { taken, direct: route.shortest(plan, was.spot, goal, doors) }]
}

test "an enemy is named if they cost a musician steps or block their route, and only once" {
  var waits = 0, detours = 0, after_giving_up = 0, after_roadies = 0, repeats = 0
  for seed in 0..24 {
    var solo = Solo.new(seed), rng = random.new(seed)
    solo.musician.routine[2].want = if seed % 2 == 0 { :coffee } else { :haunt(:dock) }
    for door in 0..solo.backstage.doors.size { solo.backstage.set_door(door, :propped) }

    // Those who've been named since the way was last clear, and who was to blame at the last
    // choice.
    var named = List<Member>(), last_blamed: Member? = none
    for turn in 0..1200 {
      // Quiet spells let their patience run out.
      while turn % 200 < 100 and rng.below(3) == 0 { solo.change_one_thing_nearby(edit rng) }
      solo.enemies.retain(enemy => enemy.room != solo.musician.room)
      was = copy solo.musician
      in_sight = solo.enemies.filter(enemy => solo.rooms_in_sight(was.room).has(enemy.room))
      deeds = solo.musician.act(solo.backstage, solo.enemies)
      told = deeds.filter_map(deed => if deed is :avoids(member) { member } else { none })
      expect Set.of(told).size == told.size
      named.extend(told)

      var allowed = List<Member>()
      if solo.musician.goal == was.goal and not deeds.has(:finds_door_closed) {
        if first_met(was.route, in_sight) is some(member) {
          expect told.first() == member
          allowed.push(member)
        }
      }

      for at, choice in solo.choices(was, deeds) {
        is_delayed = length(choice.taken) != length(choice.direct)
        blamed = if is_delayed { first_met(choice.direct, in_sight) } else { none }
        if blamed is some(member) {
          expect named.has(member)
          if blamed == last_blamed { repeats += 1 } else { allowed.push(member) }
          if told.has(member) and blamed != last_blamed {
            if choice.taken is none { waits += 1 } else { detours += 1 }
            if at == 1 and deeds.any(deed => deed is :gives_up(_)) { after_giving_up += 1 }
            if at == 1 and deeds.any(deed => deed is :calls_roadie(_)) { after_roadies += 1 }
          }
        }

        last_blamed = blamed
        named.retain(member => in_sight.any(enemy => enemy.member == member))
        if choice.taken == choice.direct { named.retain(member => at == 0 and told.has(member)) }
      }

      expect told.all(member => allowed.has(member))
      if solo.musician.room == solo.musician.wanted_room(solo.backstage) {
        (named, last_blamed) = ([], none)
      }

      _ = solo.send_roadie(deeds)
    }
  }

  expect waits > 50 and detours > 50 and after_giving_up > 0 and after_roadies > 0 and repeats > 50
}

// The musician is about to set off, and can see these enemies in the hall outside their door.
fn hemmed_in(members: [Member]) -> Solo {
  var solo = Solo.new(long_way_seed)
  solo.backstage.set_door(solo.own_door(), :propped)
  solo.put_outside(members)
  solo
}

fn Solo.put_outside(edit self, members: [Member]) {
  room = @backstage.arena.doors[@own_door()].other
  @enemies = members.map(member => Enemy { member, room })
}

test "a long wait names each enemy once, as they come to be the first in the roster there" {
  var solo = hemmed_in([2, 3])
  solo.run(2m)
  expect solo.deeds == [:sets_off(:haunt(:stage)), :avoids(2)]

  // 1 comes and goes, and then 4 takes the place of 3 between two of the musician's turns.
  crowds: List<List<Member>> = [[1, 2, 3], [2, 3], [3], [4]]
  for crowd in crowds {
    solo.put_outside(crowd)
    solo.run(1m)
  }

  solo.run(patience)
  expect solo.deeds[2..] == [:avoids(1), :avoids(3), :avoids(4), :gives_up(:haunt(:stage))]
}

test "a wait isn't told again when the urn moves, but a later wait for the same enemy is" {
  var solo = hemmed_in([3])
  solo.musician.routine[2].want = :coffee
  solo.bring_urn()
  solo.run(1m)
  solo.carry_urn_to(solo.stage())
  solo.run(1m)
  expect solo.deeds == [:spots_urn, :avoids(3)]

  solo.musician.storm_off(solo.backstage)
  solo.run(1m)
  expect solo.deeds[2..] == [:sets_off(:haunt(:stage)), :avoids(3)]
}

test "an enemy isn't named if closed doors would leave no way anyhow" {
  var solo = hemmed_in([3])
  for door in solo.backstage.doors_of(solo.enemies[0].room) {
    if door != solo.own_door() { solo.backstage.set_door(door, :closed) }
  }

  solo.run(5m)
  expect solo.musician.route is none and solo.deeds == [:sets_off(:haunt(:stage))]
}

// The musician follows the urn to the Crossover. Its only open doors lead to the halls on each
// side, with an enemy in each, and the urn then goes from one end of the arena to the other.
fn between_two_enemies(seed: Int) -> List<Deed> {
  var solo = Solo.new(seed)
  plan = copy solo.backstage.arena
  solo.musician.routine[0].want = :coffee
  solo.carry_urn_to(plan.room_for(:hall(:crossover)))
  solo.run(10m)
  for id in solo.backstage.doors_of(solo.musician.room) {
    solo.backstage.set_door(id, if plan.joins_halls(plan.doors[id]) { :propped } else { :closed })
  }

  solo.enemies = [
    Enemy { member: 2, room: plan.room_for(:hall(:tunnel)) },
    Enemy { member: 3, room: plan.room_for(:hall(:gallery)) },
  ]

  for _ in 0..3 {
    for hall in [Hall.west_hall, Hall.east_hall] {
      solo.carry_urn_to(plan.room_for(:hall(hall)))
      solo.run(30s)
    }
  }

  solo.deeds
}

test "an enemy is named again only if they've been out of the way in between" {
  // In this arena either hall would do to get to either end, so the wait is for both all along.
  expect between_two_enemies(3) == [:avoids(2), :avoids(3)]

  // In this one, each is no use for the other end.
  expect between_two_enemies(1)
    == [:avoids(2), :avoids(3), :avoids(2), :avoids(3), :avoids(2), :avoids(3)]
}

test "however a coffee break ends, the urn tempts from the fortieth turn after it" {
  var on_time = Map<Text, Int>()
  for seed in 0..40 {
    var solo = Solo.new(seed), rng = random.new(seed)
    solo.musician.routine[0].stay = 6m
    solo.musician.routine[2].want = :coffee
    for door in 0..solo.backstage.doors.size { solo.backstage.set_door(door, :propped) }

    // How long ago the last break ended, in their own turns, and how.
    var since = 1h, ending = ""
    for turn in 0..1200 {
      while turn % 200 < 100 and rng.below(3) == 0 { solo.change_one_thing_nearby(edit rng) }
      if rng.below(200) == 0 {
        if solo.musician.want() is :coffee { (since, ending) = (0s, "quarrel") }
        solo.musician.storm_off(solo.backstage)
      }

      // The manager often brings the urn back into sight just before the time is up.
      outside = solo.backstage.arena.doors[solo.own_door()].other
      if since == 3m and solo.musician.want() is :own_room { solo.carry_urn_to(outside) }
      if solo.backstage.urn is :carried and rng.below(4) == 0 { solo.backstage.toggle_urn() }

      was = copy solo.musician
      deeds = solo.musician.act(solo.backstage, solo.enemies)
      since += 6s
      has_stay_ended = was.is_content(solo.backstage) and was.stay_left == 6s
      if was.want() is :coffee and has_stay_ended { (since, ending) = (0s, "finished") }

      is_coffee_next = was.routine[was.next_habit_index()].want is :coffee
      wants_it_already = was.want() is :coffee or (has_stay_ended and is_coffee_next)
      can_see_urn = solo.rooms_in_sight(was.room).has(solo.backstage.urn_room())
      expect deeds.has(:spots_urn) == (since >= 4m and can_see_urn and not wants_it_already)
      news = deeds.filter(deed => deed is :sets_off(_) | :stays_put | :spots_urn)
      expect news.size == if has_stay_ended or deeds.has(:spots_urn) { 1 } else { 0 }
      if deeds.has(:spots_urn) and since == 4m { on_time.increment(ending) }
      if deeds.has(:gives_up(:coffee)) { (since, ending) = (0s, "gave up") }
    }
  }

  expect on_time.size == 3
}

// Runs until the musician is in the room that they want.
fn Solo.arrive(edit self) {
  for _ in 0..200 {
    if @musician.is_content(@backstage) { return }
    @run(pace)
  }

  panic("they didn't get there")
}

test "a promise is kept for 15 minutes from arrival, and then the next habit follows" (
  seed: u32,
  haunt: Haunt,
) {
  var solo = Solo.new(seed)
  solo.musician.promise_to_wait(haunt, solo.backstage)
  solo.arrive()
  for _ in 0..150 {
    expect solo.backstage.arena.rooms[solo.musician.room].purpose == :haunt(haunt)
    expect solo.deeds == [:arrives(haunt)]
    solo.run(pace)
  }

  ending: Deed = if haunt is :stage { :stays_put } else { :sets_off(:haunt(:stage)) }
  expect solo.deeds == [:arrives(haunt), ending]
  expect solo.musician.promise is none and solo.musician.stay_left == 2m
}

test "someone who is in the room already doesn't arrive, and stays 15 minutes from the promise" {
  var solo = on_the_way()
  solo.arrive()
  solo.run(1m)
  solo.musician.promise_to_wait(:stage, solo.backstage)
  solo.run(15m - pace)
  expect solo.deeds == [:sets_off(:haunt(:stage))]
  solo.run(pace)
  expect solo.deeds[1..] == [:sets_off(:haunt(:dock))]
}

// A step through a door covers two tiles, so this isn't true of every floor plan that could be
// drawn.
test "to leave a room is never as quick a way to a seat in it" (seed: u32, member: Member) {
  var rng = random.new(seed)
  plan = Arena.generate(edit rng)
  for haunt in Haunt.all {
    id = plan.room_for(:haunt(haunt))
    seat = plan.rooms[id].seat(member)
    for door in plan.doors {
      for way in Direction.all {
        inside = door.spot.next(way)
        if plan.tile(inside) != :floor(id) { continue }
        out = Direction.all
            .filter_map(each => plan.step(inside, each))
            .first_where(step => step.room != id and door.spot.distance(step.to) == 1)
          else panic("a door has two sides")
        back = length(route.shortest(plan, out.to, seat, Obstacles {})) else panic("there's a way")
        expect 1 + back > inside.distance(seat)
      }
    }
  }
}

test "the urn doesn't tempt someone with a promise, on the way or there" (seed: u32) {
  var solo = Solo.new(seed)
  solo.musician.routine[2].want = :coffee
  solo.bring_urn()
  solo.backstage.set_door(solo.own_door(), :propped)
  solo.musician.promise_to_wait(:stage, solo.backstage)
  solo.arrive()
  solo.carry_urn_to(solo.stage())
  solo.run(15m - pace)
  expect solo.deeds == [:arrives(:stage)]
  solo.run(pace)
  expect solo.deeds[1..] == [:spots_urn]
}

test "a coffee break ends when the promise is made, and not again when the promise ends" {
  var solo = Solo.new(1)
  solo.musician.routine[1].want = :coffee
  solo.run(1m)
  solo.musician.promise_to_wait(:stage, solo.backstage)
  expect solo.musician.sated_for == 4m
  solo.run(1m)
  match each(0..3) {
    0 => solo.musician.promise_to_wait(:dock, solo.backstage)
    1 => solo.musician.let_go(solo.backstage)
    else => solo.musician.storm_off(solo.backstage)
  }

  expect solo.musician.sated_for == 3m
}

test "each promise brings fresh patience, and giving up leads to the habit after the dropped one" {
  var solo = hemmed_in([3])
  solo.run(5m)
  solo.musician.promise_to_wait(:lounge, solo.backstage)
  solo.run(5m)
  haunt = each(Haunt.lounge, Haunt.press)
  solo.musician.promise_to_wait(haunt, solo.backstage)
  solo.run(8m - pace)
  expect solo.deeds == [:sets_off(:haunt(:stage)), :avoids(3)]
  solo.run(pace)
  expect solo.deeds[2..] == [:gives_up(:haunt(haunt))]
  expect solo.musician.promise is none and solo.musician.want() == :haunt(:dock)
}

test "a promise or its end drops the old route or wait at once, unless the goal is the same" {
  var solo = if each(true, false) { Solo.new(long_way_seed) } else { hemmed_in([3]) }
  solo.run(1m)
  was = copy solo.musician.route
  expect was != some([])
  solo.musician.promise_to_wait(:stage, solo.backstage)
  expect solo.musician.route == was

  var other = copy solo.musician
  other.promise_to_wait(:lounge, solo.backstage)
  solo.musician.let_go(solo.backstage)
  expect other.route == some([]) and solo.musician.route == some([])
  expect solo.musician.promise is none and solo.musician.want() == :haunt(:dock)
}

// Now and then the manager asks something of the musician, or a quarrel sends them home. Returns
// which, if any.
fn Solo.interrupt(edit self, edit rng: random.Rng) -> Text? {
  match rng.below(600) {
    0 | 1 => {
      haunt = if @musician.want() is :haunt(same) { same } else { Haunt.press }
      @musician.promise_to_wait(haunt, @backstage)
      "promised"
    }
    2 | 3 if @musician.promise is not none => {
      @musician.let_go(@backstage)
      "let go"
    }
    4 => {
      @musician.storm_off(@backstage)
      "sent home"
    }
    else => none
  }
}

test "whoever is turned back 80 or more turns into one errand gives up, and nobody sooner" {
  var tally = Map<Text, Int>()
  for seed in 0..40 {
    var solo = Solo.new(seed), rng = random.new(seed)
    solo.musician.routine[2].want = if seed % 2 == 0 { :coffee } else { :haunt(:dock) }
    var hindrance = Hindrance {}
    for turn in 0..1500 {
      // Quiet spells let them arrive, or have a roadie called.
      if turn % 300 < 200 {
        if rng.below(20) == 0 { solo.change_one_thing_nearby(edit rng) }
        if rng.below(4) > 0 { solo.show_enemy_in_next_room() }
      }

      if solo.interrupt(edit rng) is some(how) {
        if hindrance.turns > 0 { tally.increment(how) }
        hindrance.turns = 0
      }

      solo.enemies.retain(enemy => enemy.room != solo.musician.room)
      was = copy solo.musician
      deeds = solo.musician.act(solo.backstage, solo.enemies)
      is_tempted = deeds.has(:spots_urn)
      if is_tempted {
        if hindrance.turns > 0 { tally.increment("tempted") }
        hindrance.turns = 0
      }

      room = if is_tempted { solo.backstage.urn_room() } else { was.wanted_room(solo.backstage) }
      blocker = solo.blocker(was, solo.backstage.arena.rooms[room].seat(0))
      has_given_up = deeds.any(deed => deed is :gives_up(_))
      if hindrance.count(blocker) {
        expect deeds.has(:gives_up(was.want())) and not deeds.any(deed => deed is :calls_roadie(_))
        expect solo.musician.habit_index == was.next_habit_index() and solo.musician.promise is none
        tally.increment(if hindrance.turns == 80 { "gave up in turn 80" } else { "gave up later" })
      } else if has_given_up {
        expect was.route is none and was.patience_left == 6s
      }

      if solo.send_roadie(deeds) is not none and hindrance.turns > 0 {
        tally.increment("called a roadie")
      }

      has_arrived = solo.musician.room == solo.musician.wanted_room(solo.backstage)
      if has_arrived and hindrance.turns > 0 { tally.increment("arrived") }
      if has_arrived or has_given_up { hindrance.turns = 0 }
    }
  }

  expect tally.size == 8
}
