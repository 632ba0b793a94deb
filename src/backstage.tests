fn backstage_for(seed: Int) -> Backstage {
  var rng = random.new(seed)
  Backstage.generate(edit rng)
}

// Puts the manager in the hall, facing a dressing room's door, and returns that door and the way
// in.
fn Backstage.stand_at_dressing_room(edit self) -> (DoorId, Direction) {
  room = @arena.room_for(:dressing(0))
  door = @arena.doors.find_where(each => each.one == room) else panic("it has a door")
  is_above = @arena.rooms[room].top < @arena.doors[door].spot.y
  @manager = @arena.doors[door].spot.next(if is_above { :down } else { :up })
  (door, if is_above { :up } else { :down })
}

test "a door can be seen through only while it's propped" (seed: u32) {
  var backstage = backstage_for(seed)
  (door, _) = backstage.stand_at_dressing_room()
  (hall, room) = (backstage.manager_room(), backstage.arena.doors[door].one)
  expect backstage.doors[door] is :swinging and not backstage.is_in_sight(hall, room)

  backstage.toggle_door(:propped)
  expect backstage.is_in_sight(hall, room) and backstage.is_in_sight(room, hall)

  backstage.toggle_door(:closed)
  expect backstage.doors[door] is :closed and not backstage.is_in_sight(hall, room)

  backstage.toggle_door(:closed)
  expect backstage.doors[door] is :swinging
}

test "the manager passes a closed door, and leaves it closed" (seed: u32) {
  var backstage = backstage_for(seed)
  (door, way_in) = backstage.stand_at_dressing_room()
  backstage.toggle_door(:closed)
  backstage.walk(way_in)
  expect backstage.manager_room() == backstage.arena.doors[door].one
  expect backstage.doors[door] is :closed
}

test "the urn goes where it's carried, but not into a dressing room" (seed: u32) {
  var backstage = backstage_for(seed)
  backstage.toggle_urn()
  (_, way_in) = backstage.stand_at_dressing_room()
  hall = backstage.manager_room()
  expect backstage.urn_room() == hall
  expect backstage.walk(way_in) fails :urn_too_wide

  backstage.toggle_urn()
  backstage.walk(way_in)
  expect backstage.urn_room() == hall
  expect backstage.toggle_urn() fails :no_urn
}

test "a wall stops the manager, and a far door is out of reach" {
  var backstage = backstage_for(1)
  backstage.manager = Spot { x: 1, y: 1 }
  expect backstage.walk(:left) fails :wall
  expect backstage.toggle_door(:closed) fails :no_door
}

test "the door in reach is the one that the manager is beside" (seed: u32) {
  var backstage = backstage_for(seed)
  for id, door in copy backstage.arena.doors {
    for direction in Direction.all {
      if backstage.arena.tile(door.spot.next(direction)) is not :floor(_) { continue }
      backstage.manager = door.spot.next(direction)
      expect backstage.door_in_reach() == id
    }
  }
}

test "walking into the wall beside a door lines the manager up with it" (seed: u32) {
  var backstage = backstage_for(seed)
  hall = backstage.arena.rooms[backstage.arena.room_for(:hall(:tunnel))]
  backstage.manager = Spot { x: hall.left, y: hall.top + each(0, 2) }
  backstage.walk(:left)
  expect backstage.manager == Spot { x: hall.left, y: hall.top + 1 }
  backstage.walk(:left)
  expect backstage.manager_room() == backstage.arena.room_for(:hall(:west_hall))
}

fn Backstage.floor_spots(self) -> List<Spot> {
  var spots = List<Spot>()
  for room in @arena.rooms {
    for y in room.top..room.top + 3 {
      for x in room.left..room.left + room.width { spots.push(Spot { x, y }) }
    }
  }

  spots
}

test "the urn and the doors are reached from two tiles away, in the same room" (seed: u32) {
  start = backstage_for(seed)
  :standing(urn) = start.urn else panic("it starts on the floor")
  for spot in start.floor_spots() {
    var backstage = Backstage { ..start, manager: spot }
    room = backstage.manager_room()
    near = start.arena.doors.filter(
      door => (door.one == room or door.other == room) and spot.distance(door.spot) <= 2
    )

    expect backstage.door_in_reach().map(id => spot.distance(start.arena.doors[id].spot))
      == near.map(door => spot.distance(door.spot)).min()

    backstage.toggle_urn() catch _ {}
    expect (backstage.urn is :carried) == (room == start.urn_room() and spot.distance(urn) <= 2)
  }
}

test "a step sideways never takes the manager through a door" (seed: u32) {
  start = backstage_for(seed)
  for spot in start.floor_spots() {
    for direction in Direction.all {
      if start.arena.tile(spot.next(direction)) is not :wall { continue }
      var backstage = Backstage { ..start, manager: spot }
      backstage.walk(direction) catch _ { continue }
      expect backstage.manager.distance(spot) == 1
    }
  }
}

test "the doors between halls start propped, and the rest swing" (seed: u32) {
  backstage = backstage_for(seed)
  for id, door in backstage.arena.doors {
    halls = [door.one, door.other].count(room => backstage.arena.rooms[room].purpose is :hall(_))
    expect backstage.doors[id] == if halls == 2 { :propped } else { :swinging }
  }
}
