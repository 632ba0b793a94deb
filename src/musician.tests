import random
import ./arena { Direction }
import ./backstage { DoorState }

// It has no coffee, since the urn would tempt them off any route through Catering.
const routine: Routine = [
  Habit { want: :own_room, stay: 1m },
  Habit { want: :haunt(:stage), stay: 2m },
  Habit { want: :haunt(:dock), stay: 3m },
]

// One musician, and enemies who stand still. Every door starts swinging.
type Scene {
  backstage: Backstage,
  musician: Musician,
  enemies: List<Enemy> = [],
  deeds: List<Deed> = [],
}

fn Scene.new(seed: Int) -> Scene {
  var rng = random.new(seed)
  var backstage = Backstage.generate(edit rng)
  for door in 0..backstage.doors.size { backstage.set_door(door, :swinging) }
  Scene { musician: Musician.new(0, routine, backstage), backstage }
}

fn Scene.run(edit self, time: Duration) {
  for _ in 0..time / pace { @deeds.append(@musician.act(@backstage, @enemies)) }
}

// The steps through doors that are left on the musician's route.
fn Scene.crossings(self) -> List<Step> {
  (@musician.route else []).filter(step => step.door is not none)
}

fn Scene.own_door(self) -> DoorId {
  room = @backstage.arena.room_for(:dressing(0))
  @backstage.arena.doors.find_where(door => door.one == room) else panic("it has a door")
}

fn Scene.stage(self) -> RoomId { @backstage.arena.room_for(:haunt(:stage)) }

// Runs until the musician gets to the stage, and returns the doors that they went through.
fn Scene.walk_to_stage(edit self) -> List<DoorId> {
  var doors = List<DoorId>()
  for _ in 0..200 {
    before = @musician.spot
    @run(pace)
    for direction in Direction.all {
      step = @backstage.arena.step(before, direction) else continue
      if step.to == @musician.spot and step.door is some(door) { doors.push(door) }
    }

    if @musician.room == @stage() { return doors }
  }

  panic("they didn't get to the stage")
}

// In this arena, the way from the dressing room to the stage goes along several halls.
fn on_the_way() -> Scene {
  var scene = Scene.new(long_way_seed)
  scene.run(1m)
  scene
}

const long_way_seed = 3

test "a musician goes round their routine" (seed: u32) {
  var scene = Scene.new(seed)
  scene.run(1m - pace)
  expect scene.deeds.is_empty()
  scene.run(30m)
  expect scene.deeds[..3]
    == [:sets_off(:haunt(:stage)), :sets_off(:haunt(:dock)), :sets_off(:own_room)]
}

test "a stay is counted from when they arrive" (seed: u32) {
  var scene = Scene.new(seed)
  _ = scene.walk_to_stage()
  scene.run(2m - pace)
  expect scene.musician.want() == :haunt(:stage) and scene.musician.room == scene.stage()
  scene.run(pace)
  expect scene.musician.want() == :haunt(:dock)
}

test "a closed door keeps a musician in until it's opened" (seed: u32) {
  var scene = Scene.new(seed)
  scene.backstage.set_door(scene.own_door(), :closed)
  home = scene.musician.spot
  scene.run(5m)
  expect scene.musician.spot == home and scene.musician.route is none

  scene.backstage.set_door(scene.own_door(), :swinging)
  _ = scene.walk_to_stage()
}

test "a door that was closed out of sight is found on the way, and then gone round" {
  var scene = on_the_way()
  planned = scene.crossings()
  door = planned[2].door else panic("it's a crossing")
  expect scene.backstage.arena.joins_halls(scene.backstage.arena.doors[door])
  scene.backstage.set_door(door, :closed)
  scene.run(pace)
  expect scene.crossings().has(planned[2])
  expect not scene.walk_to_stage().has(door)
  expect scene.deeds.has(:finds_door_closed)

  // They don't see it opened again, so they still think that it's closed.
  scene.backstage.set_door(door, :swinging)
  scene.run(pace)
  expect scene.musician.obstacles.doors == [door]
}

test "a musician walks in on an enemy behind a swinging door" (seed: u32) {
  var scene = Scene.new(seed)
  scene.enemies = [Enemy { member: 3, room: scene.stage() }]
  _ = scene.walk_to_stage()
}

test "an enemy behind a propped door is waited out" (seed: u32) {
  var scene = Scene.new(seed)
  scene.enemies = [Enemy { member: 3, room: scene.stage() }]
  for id, door in copy scene.backstage.arena.doors {
    if door.beyond(scene.stage()) is not none { scene.backstage.set_door(id, :propped) }
  }

  for _ in 0..7m / pace {
    scene.run(pace)
    expect scene.musician.room != scene.stage()
  }

  expect scene.musician.route is none and scene.deeds.has(:avoids(3))
  scene.enemies = []
  _ = scene.walk_to_stage()
}

test "someone who waits too long for an enemy to leave gives up" (seed: u32) {
  var scene = Scene.new(seed)
  scene.backstage.set_door(scene.own_door(), :propped)
  scene.enemies = [Enemy { member: 3, room: scene.backstage.arena.doors[scene.own_door()].other }]
  scene.run(1m + patience - pace * 2)
  expect scene.musician.want() == :haunt(:stage)
  scene.run(pace)
  expect scene.deeds.last() == :gives_up(:haunt(:stage)) and scene.musician.want() == :haunt(:dock)
}

// The manager carries the urn to the hall outside the musician's door.
fn Scene.bring_urn(edit self) {
  plan = copy @backstage.arena
  hall = plan.rooms[plan.doors[@own_door()].other]
  @backstage.toggle_urn()
  for step in route.shortest(plan, @backstage.manager, hall.seat(1), Obstacles {})
      else panic("there's a way") {
    way = Direction.all.first_where(each => plan.step(@backstage.manager, each) == step)
      else panic("it's a step")
    @backstage.walk(way)
  }
}

test "the urn tempts through a propped door, and is followed until it's put down" (seed: u32) {
  var scene = Scene.new(seed)
  scene.musician.routine[2].want = :coffee
  scene.bring_urn()
  scene.run(30s)
  expect scene.deeds.is_empty()

  scene.backstage.set_door(scene.own_door(), :propped)
  scene.run(20m)
  expect scene.deeds == [:spots_urn] and scene.musician.room == scene.backstage.manager_room()

  scene.backstage.toggle_urn()
  scene.run(3m)
  expect scene.deeds == [:spots_urn, :sets_off(:own_room)]

  // It's still in sight of the dressing room, but they've only just had a cup.
  scene.musician.stay_left = 1h
  scene.run(coffee_lasts - pace * 2)
  expect scene.musician.want() is :own_room
  scene.run(pace)
  expect scene.musician.want() is :coffee
}

test "someone who doesn't drink coffee ignores the urn" (seed: u32) {
  var scene = Scene.new(seed)
  scene.bring_urn()
  scene.backstage.set_door(scene.own_door(), :propped)
  scene.run(20m)
  expect not scene.deeds.has(:spots_urn)
}

test "an enemy who's seen on the way is gone round, by the shortest way that's left" {
  // The enemy is in each room along the route in turn, behind a propped door.
  var detours = 0
  for seed in 0..30 {
    var start = Scene.new(seed)
    start.run(1m)
    for crossing in start.crossings() {
      var scene = copy start
      scene.enemies = [Enemy { member: 3, room: crossing.room }]
      scene.backstage.set_door(crossing.door else panic("it's a crossing"), :propped)
      var from = scene.musician.spot
      while not scene.deeds.has(:avoids(3)) {
        from = scene.musician.spot
        scene.run(pace)
        expect scene.musician.room != crossing.room
      }

      plan = scene.backstage.arena
      best = route.shortest(plan, from, plan.rooms[scene.stage()].seat(0), Obstacles {
        rooms: [crossing.room],
      })

      expect scene.musician.route.map(steps => steps.size + 1) == best.map(steps => steps.size + 0)
      if best is not none { detours += 1 }
    }
  }

  expect detours > 0
}
