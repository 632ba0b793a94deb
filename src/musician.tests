import random
import ./arena { Direction, Hall }
import ./backstage { DoorState }

// It has no coffee, since the urn would tempt them off any route through Catering.
const routine: Routine = [
  Habit { want: :own_room, stay: 1m },
  Habit { want: :haunt(:stage), stay: 2m },
  Habit { want: :haunt(:dock), stay: 3m },
]

// One musician, and enemies who stand still. Every door starts swinging.
type Scene {
  backstage: Backstage,
  musician: Musician,
  enemies: List<Enemy> = [],
  deeds: List<Deed> = [],
}

fn Scene.new(seed: Int) -> Scene {
  var rng = random.new(seed)
  var backstage = Backstage.generate(edit rng)
  for door in 0..backstage.doors.size { backstage.set_door(door, :swinging) }
  Scene { musician: Musician.new(0, routine, backstage), backstage }
}

fn Scene.run(edit self, time: Duration) {
  for _ in 0..time / pace { @deeds.append(@musician.act(@backstage, @enemies)) }
}

// The steps through doors that are left on the musician's route.
fn Scene.crossings(self) -> List<Step> {
  (@musician.route else []).filter(step => step.door is not none)
}

fn Scene.own_door(self) -> DoorId {
  room = @backstage.arena.room_for(:dressing(0))
  @backstage.arena.doors.find_where(door => door.one == room) else panic("it has a door")
}

fn Scene.stage(self) -> RoomId { @backstage.arena.room_for(:haunt(:stage)) }

// Runs until the musician gets to the stage, and returns the doors that they went through.
fn Scene.walk_to_stage(edit self) -> List<DoorId> {
  var doors = List<DoorId>()
  for _ in 0..200 {
    before = @musician.spot
    @run(pace)
    for direction in Direction.all {
      step = @backstage.arena.step(before, direction) else continue
      if step.to == @musician.spot and step.door is some(door) { doors.push(door) }
    }

    if @musician.room == @stage() { return doors }
  }

  panic("they didn't get to the stage")
}

// In this arena, the way from the dressing room to the stage goes along several halls.
fn on_the_way() -> Scene {
  var scene = Scene.new(long_way_seed)
  scene.run(1m)
  scene
}

const long_way_seed = 3

test "a musician goes round their routine" (seed: u32) {
  var scene = Scene.new(seed)
  scene.run(1m - pace)
  expect scene.deeds.is_empty()
  scene.run(30m)
  expect scene.deeds[..3]
    == [:sets_off(:haunt(:stage)), :sets_off(:haunt(:dock)), :sets_off(:own_room)]
}

test "a stay is counted from when they arrive" (seed: u32) {
  var scene = Scene.new(seed)
  _ = scene.walk_to_stage()
  scene.run(2m - pace)
  expect scene.musician.want() == :haunt(:stage) and scene.musician.room == scene.stage()
  scene.run(pace)
  expect scene.musician.want() == :haunt(:dock)
}

test "a closed door keeps a musician in until it's opened" (seed: u32) {
  var scene = Scene.new(seed)
  scene.backstage.set_door(scene.own_door(), :closed)
  home = scene.musician.spot
  scene.run(5m)
  expect scene.musician.spot == home and scene.musician.route is none

  scene.backstage.set_door(scene.own_door(), :swinging)
  _ = scene.walk_to_stage()
}

test "a door that was closed out of sight is found on the way, and then gone round" {
  var scene = on_the_way()
  planned = scene.crossings()
  door = planned[2].door else panic("it's a crossing")
  expect scene.backstage.arena.joins_halls(scene.backstage.arena.doors[door])
  scene.backstage.set_door(door, :closed)
  scene.run(pace)
  expect scene.crossings().has(planned[2])
  expect not scene.walk_to_stage().has(door)
  expect scene.deeds.has(:finds_door_closed)

  // They don't see it opened again, so they still think that it's closed.
  scene.backstage.set_door(door, :swinging)
  scene.run(pace)
  expect scene.musician.obstacles.doors == [door]
}

test "a musician walks in on an enemy behind a swinging door" (seed: u32) {
  var scene = Scene.new(seed)
  scene.enemies = [Enemy { member: 3, room: scene.stage() }]
  _ = scene.walk_to_stage()
}

test "an enemy behind a propped door is waited out" (seed: u32) {
  var scene = Scene.new(seed)
  scene.enemies = [Enemy { member: 3, room: scene.stage() }]
  for id, door in copy scene.backstage.arena.doors {
    if door.beyond(scene.stage()) is not none { scene.backstage.set_door(id, :propped) }
  }

  for _ in 0..7m / pace {
    scene.run(pace)
    expect scene.musician.room != scene.stage()
  }

  expect scene.musician.route is none and scene.deeds.has(:avoids(3))
  scene.enemies = []
  _ = scene.walk_to_stage()
}

test "someone who waits too long for an enemy to leave gives up" (seed: u32) {
  var scene = Scene.new(seed)
  scene.backstage.set_door(scene.own_door(), :propped)
  scene.enemies = [Enemy { member: 3, room: scene.backstage.arena.doors[scene.own_door()].other }]
  scene.run(1m + patience - pace * 2)
  expect scene.musician.want() == :haunt(:stage)
  scene.run(pace)
  expect scene.deeds.last() == :gives_up(:haunt(:stage)) and scene.musician.want() == :haunt(:dock)
}

// The manager carries the urn to the hall outside the musician's door.
fn Scene.bring_urn(edit self) { @carry_urn_to(@backstage.arena.doors[@own_door()].other) }

fn Scene.carry_urn_to(edit self, room: RoomId) {
  plan = copy @backstage.arena
  if @backstage.urn is not :carried { @backstage.toggle_urn() }
  for step in route.shortest(plan, @backstage.manager, plan.rooms[room].seat(1), Obstacles {})
      else panic("there's a way") {
    way = Direction.all.first_where(each => plan.step(@backstage.manager, each) == step)
      else panic("it's a step")
    @backstage.walk(way)
  }
}

test "the urn tempts through a propped door, and is followed until it's put down" (seed: u32) {
  var scene = Scene.new(seed)
  scene.musician.routine[2].want = :coffee
  scene.bring_urn()
  scene.run(30s)
  expect scene.deeds.is_empty()

  scene.backstage.set_door(scene.own_door(), :propped)
  scene.run(20m)
  expect scene.deeds == [:spots_urn] and scene.musician.room == scene.backstage.manager_room()

  scene.backstage.toggle_urn()
  scene.run(3m)
  expect scene.deeds == [:spots_urn, :sets_off(:own_room)]

  // It's still in sight of the dressing room, but they've only just had a cup.
  scene.musician.stay_left = 1h
  scene.run(4m - pace)
  expect scene.musician.want() is :own_room
  scene.run(pace)
  expect scene.musician.want() is :coffee
}

test "someone who doesn't drink coffee ignores the urn" (seed: u32) {
  var scene = Scene.new(seed)
  scene.bring_urn()
  scene.backstage.set_door(scene.own_door(), :propped)
  scene.run(20m)
  expect not scene.deeds.has(:spots_urn)
}

test "an enemy who's seen on the way is gone round, by the shortest way that's left" {
  // The enemy is in each room along the route in turn, behind a propped door.
  var detours = 0
  for seed in 0..30 {
    var start = Scene.new(seed)
    start.run(1m)
    for crossing in start.crossings() {
      var scene = copy start
      scene.enemies = [Enemy { member: 3, room: crossing.room }]
      scene.backstage.set_door(crossing.door else panic("it's a crossing"), :propped)
      var from = scene.musician.spot
      while not scene.deeds.has(:avoids(3)) {
        from = scene.musician.spot
        scene.run(pace)
        expect scene.musician.room != crossing.room
      }

      plan = scene.backstage.arena
      best = route.shortest(plan, from, plan.rooms[scene.stage()].seat(0), Obstacles {
        rooms: [crossing.room],
      })

      expect scene.musician.route.map(steps => steps.size + 1) == best.map(steps => steps.size + 0)
      if best is not none { detours += 1 }
    }
  }

  expect detours > 0
}

// The musician has found a door closed, and is on the way round. In this arena that's 6 steps more.
fn on_a_detour() -> (Scene, DoorId) {
  var scene = Scene.new(4)
  scene.run(1m)
  door = scene.crossings()[2].door else panic("it's a crossing")
  scene.backstage.set_door(door, :closed)
  while not scene.deeds.has(:finds_door_closed) { scene.run(pace) }
  (scene, door)
}

test "someone on a detour turns back for a door that they see opened again" {
  var (scene, door) = on_a_detour()
  expect scene.musician.route is not none and not scene.crossings().any(step => step.door == door)

  scene.backstage.set_door(door, each(DoorState.swinging, DoorState.propped))
  expect scene.walk_to_stage().has(door)
}

test "someone on a detour turns back when they see the enemy leave" {
  var scene = Scene.new(4)
  scene.run(1m)
  crossing = scene.crossings()[2]
  door = crossing.door else panic("it's a crossing")
  scene.backstage.set_door(door, :propped)
  scene.enemies = [Enemy { member: 3, room: crossing.room }]
  while not scene.deeds.has(:avoids(3)) { scene.run(pace) }
  expect scene.musician.route is not none and not scene.crossings().has(crossing)

  scene.enemies = []
  expect scene.backstage.is_in_sight(scene.musician.room, crossing.room)
  expect scene.walk_to_stage().has(door)
}

test "the roadie opens the closed doors on the way, and no others" {
  var (scene, _) = on_a_detour()
  exits = scene.backstage.doors_of(scene.musician.room)
  for door in exits { scene.backstage.set_door(door, :closed) }
  scene.run(patience)
  some(:calls_roadie([opened])) = scene.deeds.last() else panic("they didn't ask for one door")
  expect scene.crossings()[0].door == opened
  expect exits.size > 1 and scene.musician.obstacles.doors == exits.filter(door => door != opened)
}

fn Backstage.doors_of(self, room: RoomId) -> List<DoorId> {
  var ids = List<DoorId>()
  for id, door in @arena.doors {
    if door.one == room or door.other == room { ids.push(id) }
  }

  ids
}

fn Scene.rooms_in_sight(self, room: RoomId) -> Set<RoomId> {
  var rooms = Set.of([room])
  for id in @backstage.doors_of(room) {
    door = @backstage.arena.doors[id]
    if @backstage.doors[id] is :propped { rooms.extend([door.one, door.other]) }
  }

  rooms
}

// A plain model of what someone in `room` knows, given the doors that they believed to be closed.
fn knowledge(scene: Scene, room: RoomId, believed: Set<DoorId>) -> (Set<DoorId>, List<RoomId>) {
  in_sight = scene.rooms_in_sight(room)
  var closed = copy believed
  for seen in in_sight {
    for id in scene.backstage.doors_of(seen) {
      if scene.backstage.doors[id] is :closed {
        closed.add(id)
      } else {
        closed.retain(it => it != id)
      }
    }
  }

  (closed, scene.enemies.map(enemy => enemy.room).filter(each => in_sight.has(each)))
}

// Works a door or moves the enemies, near the musician as often as not.
fn Scene.meddle(edit self, edit rng: random.Rng) {
  plan = copy @backstage.arena
  near = @backstage.doors_of(@musician.room)
  door = if rng.below(2) == 0 { near[rng.below(near.size)] } else { rng.below(plan.doors.size) }
  if rng.below(4) > 0 {
    return @backstage.set_door(door, DoorState.all[rng.below(3)])
  }

  rooms = [plan.doors[door].one, plan.doors[door].other, rng.below(plan.rooms.size)]
  @enemies = rooms.filter(room => room != @musician.room).map(room => Enemy { member: 3, room })
}

// The whole of the route that a musician has just followed, with the step that they took.
fn Scene.route_from(self, start: Spot) -> List<Step>? {
  rest = try @musician.route
  if @musician.spot == start { return rest }
  taken = Direction.all
      .filter_map(way => @backstage.arena.step(start, way))
      .first_where(step => step.to == @musician.spot and step.room == @musician.room)
    else panic("they jumped")
  [taken] + rest
}

fn length(steps: List<Step>?) -> Int? { steps.map(each => Int(each.size)) }

test "whatever the doors and enemies do, a route is kept, or is the shortest they know" {
  var roadies = 0, give_ups = 0, changes = 0
  for seed in 0..16 {
    var scene = Scene.new(seed), rng = random.new(seed), believed = Set<DoorId>(), waited = 0s
    var shunned = List<RoomId>(), hindered_turns = 0
    plan = copy scene.backstage.arena
    for turn in 0..600 {
      // Quiet spells let their patience run out.
      if turn % 200 < 100 and rng.below(2) == 0 { scene.meddle(edit rng) }
      was = copy scene.musician
      (closed, rooms) = knowledge(scene, was.room, believed)
      known = Obstacles { doors: closed.keys(), rooms }
      deeds = scene.musician.act(scene.backstage, scene.enemies)
      last = deeds.last_where(deed => deed is not :avoids(_))
      goal = if last is some(:gives_up(_)) { was.goal } else { scene.musician.goal }
      taken = scene.route_from(was.spot)
      best = route.shortest(plan, was.spot, goal, known)
      has_left =
        shunned.any(room => scene.rooms_in_sight(was.room).has(room) and not rooms.has(room))
      has_news = goal != was.goal or closed != believed or has_left
      believed = copy closed

      // They find a door closed only if that's what first blocks the way to the same goal.
      blocked = (was.route else []).first_where(step => not known.allow(step))
      is_blocked = blocked is not none
      is_put_out = is_blocked and goal == was.goal
      is_by_enemy = blocked is some(step) and rooms.has(step.room)
      expect deeds.has(:finds_door_closed) == (is_put_out and not is_by_enemy)
      if is_put_out and is_by_enemy { expect deeds.has(:avoids(3)) }

      is_kept = not has_news and not is_blocked and was.route is not none
      if not is_kept { shunned = copy rooms }

      if deeds.any(deed => deed is :sets_off(_) | :stays_put) { waited = 0s }
      waited = if best is none { waited + pace } else { 0s }
      is_turned_back = is_put_out and is_by_enemy
      if is_turned_back or hindered_turns > 0 { hindered_turns += 1 }
      must_give_up = is_turned_back and hindered_turns >= 80
      if waited == 8m or must_give_up {
        waited = 0s
        if not must_give_up
            and route.shortest(plan, was.spot, goal, Obstacles { rooms }) is some(way) {
          opened = way.filter_map(step => step.door).filter(door => closed.has(door))
          expect last == :calls_roadie(opened) and taken == way
          scene.backstage.unlock(opened)
          believed.retain(door => not opened.has(door))
          roadies += 1
        } else {
          next = plan.rooms[scene.musician.wanted_room(scene.backstage)].seat(0)
          expect last is some(:gives_up(_)) and scene.musician.habit_index == was.next_habit_index()
          expect length(taken) == length(route.shortest(plan, was.spot, next, known))
          give_ups += 1
          hindered_turns = 0
        }
      } else if is_kept {
        expect taken == was.route
      } else {
        expect length(taken) == length(best) and (taken else []).all(step => known.allow(step))
        expect not deeds.any(deed => deed is :calls_roadie(_) | :gives_up(_))
        if length(taken) != length(was.route) { changes += 1 }
      }

      if scene.musician.room == scene.musician.wanted_room(scene.backstage) { hindered_turns = 0 }
      expect Set.of(scene.musician.obstacles.doors) == believed
      ahead = if must_give_up { taken } else { best }
      if waited == 0s and ahead is some([_, ..]) { expect scene.musician.spot != was.spot }
    }
  }

  expect roadies > 5 and give_ups > 5 and changes > 100
}

// This says nothing of when a route is chosen, so it holds whatever the reasons for keeping one.
test "nobody goes a longer way than one that was clear when they last saw it" (seed: u32) {
  var scene = Scene.new(seed), rng = random.new(seed)
  var believed = Set<DoorId>(), doubtful = List<RoomId>()
  plan = copy scene.backstage.arena
  for door in 0..plan.doors.size { scene.backstage.set_door(door, :propped) }
  for _ in 0..600 {
    if rng.below(4) == 0 { scene.meddle(edit rng) }
    if rng.below(4) == 0 { scene.move_enemies(edit rng) }
    was = copy scene.musician
    (closed, rooms) = knowledge(scene, was.room, believed)
    doubtful = doubtful.filter(room => not scene.rooms_in_sight(was.room).has(room)) + rooms
    believed = closed
    for deed in scene.musician.act(scene.backstage, scene.enemies) {
      :calls_roadie(doors) = deed else continue
      scene.backstage.unlock(doors)
      believed.retain(door => not doors.has(door))
    }

    known = Obstacles { doors: believed.keys(), rooms: doubtful }
    clear = route.shortest(plan, was.spot, scene.musician.goal, known) else continue
    expect length(scene.route_from(was.spot)) is some(steps) and steps <= clear.size
  }
}

// Puts an enemy somewhere on the musician's way, or none anywhere.
fn Scene.move_enemies(edit self, edit rng: random.Rng) {
  ahead = @crossings().map(step => step.room).filter(room => room != @musician.room)
  @enemies = rng.sample(ahead, min(ahead.size, rng.below(2))).map(room => Enemy { member: 3, room })
}

test "a closed door is blamed on the door, and doesn't give away who is behind it" {
  var scene = on_the_way()
  crossing = scene.crossings().last() else panic("the stage has a door")
  scene.backstage.set_door(crossing.door else panic("it's a crossing"), :closed)
  scene.enemies = [Enemy { member: 3, room: crossing.room }]
  while scene.deeds.size < 2 { scene.run(pace) }
  expect scene.deeds == [:sets_off(:haunt(:stage)), :finds_door_closed]
}

test "only the end of a coffee break puts someone off coffee, for four minutes" {
  var scene = Scene.new(1)
  scene.musician.routine[2].want = :coffee
  scene.musician.begin(1)
  scene.musician.begin(2)
  expect scene.musician.sated_for == 0s
  scene.musician.begin(0)
  expect scene.musician.sated_for == 4m
}

test "carrying the urn doesn't stretch any other stay" {
  var scene = Scene.new(1)
  scene.backstage.toggle_urn()
  scene.run(1m)
  expect scene.deeds == [:sets_off(:haunt(:stage))]
}

test "a door on the way to something that they no longer want doesn't put them out" {
  var scene = on_the_way()
  scene.backstage.set_door(scene.crossings()[0].door else panic("it's a crossing"), :closed)
  scene.musician.begin(0)
  scene.run(pace)
  expect not scene.musician.obstacles.doors.is_empty() and not scene.deeds.has(:finds_door_closed)
}

// Works a door, or moves the urn or one of three enemies, mostly close to the musician.
fn Scene.stir(edit self, edit rng: random.Rng) {
  plan = copy @backstage.arena
  near = @backstage.doors_of(@musician.room)
  id = if rng.below(4) > 0 { near[rng.below(near.size)] } else { rng.below(plan.doors.size) }
  room = plan.doors[id].beyond(@musician.room) else plan.doors[id].one
  match rng.below(6) {
    0 => @backstage.set_door(id, :closed)
    1 => @backstage.set_door(id, if rng.below(4) > 0 { :propped } else { :swinging })
    2 => if plan.rooms[room].purpose is not :dressing(_) { @carry_urn_to(room) }
    else => {
      member: Member = 1 + rng.below(3)
      @enemies.retain(enemy => enemy.member != member)
      @enemies.push(Enemy { member, room })
      @enemies.sort_by(enemy => enemy.member)
    }
  }
}

// The route that a musician chose, and the one that they'd have chosen with no enemy in sight.
data Choice { taken: List<Step>?, direct: List<Step>? }

// The first in the roster of those in the first room on this way that has any.
fn first_met(steps: List<Step>?, in_sight: [Enemy]) -> Member? {
  step = try (steps else []).first_where(each => in_sight.any(enemy => enemy.room == each.room))
  in_sight.filter(enemy => enemy.room == step.room).map(enemy => enemy.member).min()
}

// The routes that were chosen in the turn that took the musician on from `was`.
fn Scene.choices(self, was: Musician, deeds: [Deed]) -> List<Choice> {
  (plan, goal, taken) = (@backstage.arena, @musician.goal, @route_from(was.spot))
  (closed, rooms) = knowledge(self, was.room, Set.of(was.obstacles.doors))
  doors = Obstacles { doors: closed.keys() }
  if deeds.any(deed => deed is :calls_roadie(_) | :gives_up(_)) {
    wanted = plan.rooms[was.wanted_room(@backstage)].seat(0)
    dropped = route.shortest(plan, was.spot, wanted, Obstacles { ..doors, rooms })
    left_closed = if deeds.any(deed => deed is :gives_up(_)) { doors } else { Obstacles {} }
    return [
      Choice { taken: dropped, direct: route.shortest(plan, was.spot, wanted, doors) },
      Choice { taken, direct: route.shortest(plan, was.spot, goal, left_closed) },
    ]
  }

  has_left = was.shunned.any(room => @rooms_in_sight(was.room).has(room) and not rooms.has(room))
  has_news = goal != was.goal or closed != Set.of(was.obstacles.doors) or has_left
  if taken is not none and taken == was.route and not has_news { return [] }
  [Choice { taken, direct: route.shortest(plan, was.spot, goal, doors) }]
}

test "an enemy is named if they cost a musician steps or block their route, and only once" {
  var waits = 0, detours = 0, after_giving_up = 0, after_roadies = 0, repeats = 0
  for seed in 0..24 {
    var scene = Scene.new(seed), rng = random.new(seed)
    scene.musician.routine[2].want = if seed % 2 == 0 { :coffee } else { :haunt(:dock) }
    for door in 0..scene.backstage.doors.size { scene.backstage.set_door(door, :propped) }

    // Those who've been named since the way was last clear, and who was to blame at the last
    // choice.
    var named = List<Member>(), last_blamed: Member? = none
    for turn in 0..1200 {
      // Quiet spells let their patience run out.
      while turn % 200 < 100 and rng.below(3) == 0 { scene.stir(edit rng) }
      scene.enemies.retain(enemy => enemy.room != scene.musician.room)
      was = copy scene.musician
      in_sight = scene.enemies.filter(enemy => scene.rooms_in_sight(was.room).has(enemy.room))
      deeds = scene.musician.act(scene.backstage, scene.enemies)
      told = deeds.filter_map(deed => if deed is :avoids(member) { member } else { none })
      expect Set.of(told).size == told.size
      named.extend(told)

      var allowed = List<Member>()
      if scene.musician.goal == was.goal and not deeds.has(:finds_door_closed) {
        if first_met(was.route, in_sight) is some(member) {
          expect told.first() == member
          allowed.push(member)
        }
      }

      for at, choice in scene.choices(was, deeds) {
        is_delayed = length(choice.taken) != length(choice.direct)
        blamed = if is_delayed { first_met(choice.direct, in_sight) } else { none }
        if blamed is some(member) {
          expect named.has(member)
          if blamed == last_blamed { repeats += 1 } else { allowed.push(member) }
          if told.has(member) and blamed != last_blamed {
            if choice.taken is none { waits += 1 } else { detours += 1 }
            if at == 1 and deeds.any(deed => deed is :gives_up(_)) { after_giving_up += 1 }
            if at == 1 and deeds.any(deed => deed is :calls_roadie(_)) { after_roadies += 1 }
          }
        }

        last_blamed = blamed
        named.retain(member => in_sight.any(enemy => enemy.member == member))
        if choice.taken == choice.direct { named.retain(member => at == 0 and told.has(member)) }
      }

      expect told.all(member => allowed.has(member))
      if scene.musician.room == scene.musician.wanted_room(scene.backstage) {
        (named, last_blamed) = ([], none)
      }

      for deed in deeds {
        if deed is :calls_roadie(doors) { scene.backstage.unlock(doors) }
      }
    }
  }

  expect waits > 50 and detours > 50 and after_giving_up > 0 and after_roadies > 0 and repeats > 50
}

// The musician is about to set off, and can see these enemies in the hall outside their door.
fn hemmed_in(members: [Member]) -> Scene {
  var scene = Scene.new(long_way_seed)
  scene.backstage.set_door(scene.own_door(), :propped)
  scene.put_outside(members)
  scene
}

fn Scene.put_outside(edit self, members: [Member]) {
  room = @backstage.arena.doors[@own_door()].other
  @enemies = members.map(member => Enemy { member, room })
}

test "a long wait names each enemy once, as they come to be the first in the roster there" {
  var scene = hemmed_in([2, 3])
  scene.run(2m)
  expect scene.deeds == [:sets_off(:haunt(:stage)), :avoids(2)]

  // 1 comes and goes, and then 4 takes the place of 3 between two of the musician's turns.
  crowds: List<List<Member>> = [[1, 2, 3], [2, 3], [3], [4]]
  for crowd in crowds {
    scene.put_outside(crowd)
    scene.run(1m)
  }

  scene.run(patience)
  expect scene.deeds[2..] == [:avoids(1), :avoids(3), :avoids(4), :gives_up(:haunt(:stage))]
}

test "a wait isn't told again when the urn moves, but a later wait for the same enemy is" {
  var scene = hemmed_in([3])
  scene.musician.routine[2].want = :coffee
  scene.bring_urn()
  scene.run(1m)
  scene.carry_urn_to(scene.stage())
  scene.run(1m)
  expect scene.deeds == [:spots_urn, :avoids(3)]

  scene.musician.storm_off(scene.backstage)
  scene.run(1m)
  expect scene.deeds[2..] == [:sets_off(:haunt(:stage)), :avoids(3)]
}

test "an enemy isn't named if closed doors would leave no way anyhow" {
  var scene = hemmed_in([3])
  for door in scene.backstage.doors_of(scene.enemies[0].room) {
    if door != scene.own_door() { scene.backstage.set_door(door, :closed) }
  }

  scene.run(5m)
  expect scene.musician.route is none and scene.deeds == [:sets_off(:haunt(:stage))]
}

// The musician follows the urn to the Crossover. Its only open doors lead to the halls on each
// side, with an enemy in each, and the urn then goes from one end of the arena to the other.
fn between_two_enemies(seed: Int) -> List<Deed> {
  var scene = Scene.new(seed)
  plan = copy scene.backstage.arena
  scene.musician.routine[0].want = :coffee
  scene.carry_urn_to(plan.room_for(:hall(:crossover)))
  scene.run(10m)
  for id in scene.backstage.doors_of(scene.musician.room) {
    scene.backstage.set_door(id, if plan.joins_halls(plan.doors[id]) { :propped } else { :closed })
  }

  scene.enemies = [
    Enemy { member: 2, room: plan.room_for(:hall(:tunnel)) },
    Enemy { member: 3, room: plan.room_for(:hall(:gallery)) },
  ]

  for _ in 0..3 {
    for hall in [Hall.west_hall, Hall.east_hall] {
      scene.carry_urn_to(plan.room_for(:hall(hall)))
      scene.run(30s)
    }
  }

  scene.deeds
}

test "an enemy is named again only if they've been out of the way in between" {
  // In this arena either hall would do to get to either end, so the wait is for both all along.
  expect between_two_enemies(3) == [:avoids(2), :avoids(3)]

  // In this one, each is no use for the other end.
  expect between_two_enemies(1)
    == [:avoids(2), :avoids(3), :avoids(2), :avoids(3), :avoids(2), :avoids(3)]
}

test "however a coffee break ends, the urn tempts from the fortieth turn after it" {
  var on_time = Map<Text, Int>()
  for seed in 0..40 {
    var scene = Scene.new(seed), rng = random.new(seed)
    scene.musician.routine[0].stay = 6m
    scene.musician.routine[2].want = :coffee
    for door in 0..scene.backstage.doors.size { scene.backstage.set_door(door, :propped) }

    // How long ago the last break ended, in their own turns, and how.
    var since = 1h, ending = ""
    for turn in 0..1200 {
      while turn % 200 < 100 and rng.below(3) == 0 { scene.stir(edit rng) }
      if rng.below(200) == 0 {
        if scene.musician.want() is :coffee { (since, ending) = (0s, "quarrel") }
        scene.musician.storm_off(scene.backstage)
      }

      // The manager often brings the urn back into sight just before the time is up.
      outside = scene.backstage.arena.doors[scene.own_door()].other
      if since == 3m and scene.musician.want() is :own_room { scene.carry_urn_to(outside) }
      if scene.backstage.urn is :carried and rng.below(4) == 0 { scene.backstage.toggle_urn() }

      was = copy scene.musician
      deeds = scene.musician.act(scene.backstage, scene.enemies)
      since += 6s
      has_stay_ended = was.is_content(scene.backstage) and was.stay_left == 6s
      if was.want() is :coffee and has_stay_ended { (since, ending) = (0s, "finished") }

      is_coffee_next = was.routine[was.next_habit_index()].want is :coffee
      wants_it_already = was.want() is :coffee or (has_stay_ended and is_coffee_next)
      can_see_urn = scene.rooms_in_sight(was.room).has(scene.backstage.urn_room())
      expect deeds.has(:spots_urn) == (since >= 4m and can_see_urn and not wants_it_already)
      news = deeds.filter(deed => deed is :sets_off(_) | :stays_put | :spots_urn)
      expect news.size == if has_stay_ended or deeds.has(:spots_urn) { 1 } else { 0 }
      if deeds.has(:spots_urn) and since == 4m { on_time.increment(ending) }
      if deeds.has(:gives_up(:coffee)) { (since, ending) = (0s, "gave up") }
    }
  }

  expect on_time.size == 3
}

// Runs until the musician is in the room that they want.
fn Scene.arrive(edit self) {
  for _ in 0..200 {
    if @musician.is_content(@backstage) { return }
    @run(pace)
  }

  panic("they didn't get there")
}

test "a promise is kept for 15 minutes from arrival, and then the next habit follows" (
  seed: u32,
  haunt: Haunt,
) {
  var scene = Scene.new(seed)
  scene.musician.promise_to_wait(haunt, scene.backstage)
  scene.arrive()
  for _ in 0..150 {
    expect scene.backstage.arena.rooms[scene.musician.room].purpose == :haunt(haunt)
    expect scene.deeds == [:arrives(haunt)]
    scene.run(pace)
  }

  ending: Deed = if haunt is :stage { :stays_put } else { :sets_off(:haunt(:stage)) }
  expect scene.deeds == [:arrives(haunt), ending]
  expect scene.musician.promise is none and scene.musician.stay_left == 2m
}

test "someone who is in the room already doesn't arrive, and stays 15 minutes from the promise" {
  var scene = on_the_way()
  scene.arrive()
  scene.run(1m)
  scene.musician.promise_to_wait(:stage, scene.backstage)
  scene.run(15m - pace)
  expect scene.deeds == [:sets_off(:haunt(:stage))]
  scene.run(pace)
  expect scene.deeds[1..] == [:sets_off(:haunt(:dock))]
}

// A step through a door covers two tiles, so this isn't true of every floor plan that could be
// drawn.
test "to leave a room is never as quick a way to a seat in it" (seed: u32, member: Member) {
  var rng = random.new(seed)
  plan = Arena.generate(edit rng)
  for haunt in Haunt.all {
    id = plan.room_for(:haunt(haunt))
    seat = plan.rooms[id].seat(member)
    for door in plan.doors {
      for way in Direction.all {
        inside = door.spot.next(way)
        if plan.tile(inside) != :floor(id) { continue }
        out = Direction.all
            .filter_map(each => plan.step(inside, each))
            .first_where(step => step.room != id and door.spot.distance(step.to) == 1)
          else panic("a door has two sides")
        back = length(route.shortest(plan, out.to, seat, Obstacles {})) else panic("there's a way")
        expect 1 + back > inside.distance(seat)
      }
    }
  }
}

test "the urn doesn't tempt someone with a promise, on the way or there" (seed: u32) {
  var scene = Scene.new(seed)
  scene.musician.routine[2].want = :coffee
  scene.bring_urn()
  scene.backstage.set_door(scene.own_door(), :propped)
  scene.musician.promise_to_wait(:stage, scene.backstage)
  scene.arrive()
  scene.carry_urn_to(scene.stage())
  scene.run(15m - pace)
  expect scene.deeds == [:arrives(:stage)]
  scene.run(pace)
  expect scene.deeds[1..] == [:spots_urn]
}

test "a coffee break ends when the promise is made, and not again when the promise ends" {
  var scene = Scene.new(1)
  scene.musician.routine[1].want = :coffee
  scene.run(1m)
  scene.musician.promise_to_wait(:stage, scene.backstage)
  expect scene.musician.sated_for == 4m
  scene.run(1m)
  match each(0..3) {
    0 => scene.musician.promise_to_wait(:dock, scene.backstage)
    1 => scene.musician.let_go(scene.backstage)
    else => scene.musician.storm_off(scene.backstage)
  }

  expect scene.musician.sated_for == 3m
}

test "each promise brings fresh patience, and giving up leads to the habit after the dropped one" {
  var scene = hemmed_in([3])
  scene.run(5m)
  scene.musician.promise_to_wait(:lounge, scene.backstage)
  scene.run(5m)
  haunt = each(Haunt.lounge, Haunt.press)
  scene.musician.promise_to_wait(haunt, scene.backstage)
  scene.run(8m - pace)
  expect scene.deeds == [:sets_off(:haunt(:stage)), :avoids(3)]
  scene.run(pace)
  expect scene.deeds[2..] == [:gives_up(:haunt(haunt))]
  expect scene.musician.promise is none and scene.musician.want() == :haunt(:dock)
}

test "a promise or its end drops the old route or wait at once, unless the goal is the same" {
  var scene = if each(true, false) { Scene.new(long_way_seed) } else { hemmed_in([3]) }
  scene.run(1m)
  was = copy scene.musician.route
  expect was != some([])
  scene.musician.promise_to_wait(:stage, scene.backstage)
  expect scene.musician.route == was

  var other = copy scene.musician
  other.promise_to_wait(:lounge, scene.backstage)
  scene.musician.let_go(scene.backstage)
  expect other.route == some([]) and scene.musician.route == some([])
  expect scene.musician.promise is none and scene.musician.want() == :haunt(:dock)
}

// Puts an enemy in the next room on the musician's way, in plain sight, or takes them away if the
// musician is waiting.
fn Scene.head_off(edit self) {
  @enemies.clear()
  step = copy @crossings().first() else return
  door = step.door else panic("it's a crossing")
  if @backstage.doors[door] is :swinging { @backstage.set_door(door, :propped) }
  @enemies.push(Enemy { member: 3, room: step.room })
}

// Whether an enemy in sight is the first thing to block their route to this room.
fn Scene.is_turned_back(self, was: Musician, room: RoomId) -> Bool {
  (closed, rooms) = knowledge(self, was.room, Set.of(was.obstacles.doors))
  known = Obstacles { doors: closed.keys(), rooms }
  blocked = (was.route else []).first_where(step => not known.allow(step))
  was.goal == @backstage.arena.rooms[room].seat(0)
    and blocked is some(step)
    and rooms.has(step.room)
}

// Now and then the manager asks something of the musician, or a quarrel sends them home. Returns
// which, if any.
fn Scene.interrupt(edit self, edit rng: random.Rng) -> Text? {
  match rng.below(600) {
    0 | 1 => {
      haunt = if @musician.want() is :haunt(same) { same } else { Haunt.press }
      @musician.promise_to_wait(haunt, @backstage)
      "promised"
    }
    2 | 3 if @musician.promise is not none => {
      @musician.let_go(@backstage)
      "let go"
    }
    4 => {
      @musician.storm_off(@backstage)
      "sent home"
    }
    else => none
  }
}

test "whoever is turned back 80 or more turns into one errand gives up, and nobody sooner" {
  var tally = Map<Text, Int>()
  for seed in 0..40 {
    var scene = Scene.new(seed), rng = random.new(seed)
    scene.musician.routine[2].want = if seed % 2 == 0 { :coffee } else { :haunt(:dock) }

    // Their turns from the one in which they were first turned back, or 0 if they haven't been.
    var turns = 0
    for turn in 0..1500 {
      // Quiet spells let them arrive, or have a roadie called.
      if turn % 300 < 200 {
        if rng.below(20) == 0 { scene.stir(edit rng) }
        if rng.below(4) > 0 { scene.head_off() }
      }

      if scene.interrupt(edit rng) is some(how) {
        if turns > 0 { tally.increment(how) }
        turns = 0
      }

      scene.enemies.retain(enemy => enemy.room != scene.musician.room)
      was = copy scene.musician
      deeds = scene.musician.act(scene.backstage, scene.enemies)
      is_tempted = deeds.has(:spots_urn)
      if is_tempted {
        if turns > 0 { tally.increment("tempted") }
        turns = 0
      }

      room = if is_tempted { scene.backstage.urn_room() } else { was.wanted_room(scene.backstage) }
      is_turned_back = scene.is_turned_back(was, room)
      if turns > 0 or is_turned_back { turns += 1 }

      has_given_up = deeds.any(deed => deed is :gives_up(_))
      if is_turned_back and turns >= 80 {
        expect deeds.has(:gives_up(was.want())) and not deeds.any(deed => deed is :calls_roadie(_))
        expect scene.musician.habit_index == was.next_habit_index()
          and scene.musician.promise is none
        tally.increment(if turns == 80 { "gave up in turn 80" } else { "gave up later" })
      } else if has_given_up {
        expect was.route is none and was.patience_left == 6s
      }

      for deed in deeds {
        :calls_roadie(doors) = deed else continue
        scene.backstage.unlock(doors)
        if turns > 0 { tally.increment("called a roadie") }
      }

      has_arrived = scene.musician.room == scene.musician.wanted_room(scene.backstage)
      if has_arrived and turns > 0 { tally.increment("arrived") }
      if has_arrived or has_given_up { turns = 0 }
    }
  }

  expect tally.size == 8
}
