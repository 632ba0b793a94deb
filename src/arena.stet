// The backstage floor plan: a row of halls, with a row of rooms on each side. It never changes
// during a game.
part floor_check

import random { Rng }
import ./band { Member, band_size }

// The plan's size in tiles, with its outer walls.
pub const arena_width = 40
pub const arena_height = 13

pub const room_height = 3

const rooms_per_row = 6
const min_room_width = 4
const min_hall_width = 5

pub data Spot { x: Int, y: Int }

pub table Direction | dx: Int | dy: Int {
  up                | 0       | -1
  down              | 0       | 1
  left              | -1      | 0
  right             | 1       | 0
}

pub fn Spot.next(self, direction: Direction) -> Spot {
  Spot { x: @x + direction.dx, y: @y + direction.dy }
}

pub fn Spot.distance(self, other: Spot) -> Int { (@x - other.x).abs() + (@y - other.y).abs() }

// The rooms where a musician may like to spend time.
pub table Haunt | title: Str {
  stage         | "Stage"
  catering      | "Catering"
  wardrobe      | "Wardrobe"
  lounge        | "Lounge"
  press         | "Press"
  workshop      | "Workshop"
  dock          | "Dock"
}

// From west to east.
pub table Hall | title: Str {
  west_hall    | "West Hall"
  tunnel       | "Tunnel"
  crossover    | "Crossover"
  gallery      | "Gallery"
  east_hall    | "East Hall"
}

pub type Purpose = dressing(Member) | haunt(Haunt) | hall(Hall)

// Positions in an arena's `rooms` and `doors`.
pub type RoomId = Size
pub type DoorId = Size

// `left`, `top` and `width` are those of the floor, inside the walls.
pub data Room { purpose: Purpose, left: Int, top: Int, width: Int }

fn Room.right(self) -> Int { @left + @width - 1 }

// Where a member settles. Each has a different seat, and the top row is left for the room's name.
pub fn Room.seat(self, member: Member) -> Spot {
  Spot { x: @left + member * (@width - 1) / (band_size - 1), y: @top + 1 + member % 2 }
}

pub data Door { spot: Spot, one: RoomId, other: RoomId }

// The room behind this door, if it's one of that room's.
pub fn Door.beyond(self, room: RoomId) -> RoomId? {
  if @one == room { @other } else if @other == room { @one } else { none }
}

pub type Tile = wall | floor(RoomId) | doorway(DoorId)

// Nobody stands in a doorway, so everyone is always in exactly one room. A single step goes from
// the floor on one side of a door to the floor on the other.
pub data Step { to: Spot, room: RoomId, door: DoorId? }

pub type Arena { pub readonly rooms: List<Room>, pub readonly doors: List<Door>, tiles: List<Tile> }
  claim @tiles.size == arena_width * arena_height

pub fn Spot.is_on_plan(self) -> Bool { 0 <= @x < arena_width and 0 <= @y < arena_height }

pub fn Spot.index(self) -> Int { @y * arena_width + @x }

pub fn Arena.tile(self, spot: Spot) -> Tile {
  if spot.is_on_plan() { @tiles[spot.index()] } else { :wall }
}

pub fn Arena.room_at(self, spot: Spot) -> RoomId {
  :floor(room) = @tile(spot) else panic("nobody stands in a wall or a doorway")
  room
}

pub fn Arena.room_for(self, purpose: Purpose) -> RoomId {
  @rooms.find_where(room => room.purpose == purpose) else panic("an arena has every room")
}

// In the map's reading order, which is the order of `rooms`.
pub fn Arena.haunts(self) -> List<Haunt> {
  @rooms.filter_map(room => if room.purpose is :haunt(haunt) { haunt } else { none })
}

// The room isn't someone else's dressing room.
pub spec fn Arena.admits(self, member: Member, room: RoomId) -> Bool {
  room < @rooms.size and not (@rooms[room].purpose is :dressing(owner) and owner != member)
}

// The step goes to the next tile of floor, or through a doorway to the floor just beyond it.
pub spec fn Arena.leads(self, from: Spot, direction: Direction, step: Step) -> Bool {
  from.is_on_plan() and @tile(step.to) == :floor(step.room) and match step.door {
    none => step.to == from.next(direction)
    some(door) => @tile(from.next(direction)) == :doorway(door)
      and step.to == from.next(direction).next(direction)
  }
}

pub spec fn Arena.is_step(self, from: Spot, step: Step) -> Bool {
  any direction in Direction.all { @leads(from, direction, step) }
}

// Returns none if there's a wall in the way.
pub fn Arena.step(self, from: Spot, direction: Direction) -> Step? {
  claim if result is some(step) and from.is_on_plan() { @leads(from, direction, step) }
  claim every step: Step {
    if @leads(from, direction, step) { result == some(step) }
  }

  next = from.next(direction)
  match @tile(next) {
    :wall => none
    :floor(room) => Step { to: next, room, door: none }
    :doorway(door) => Step { to: next.next(direction), room: @room_at(next.next(direction)), door }
  }
}

// An arena has a way round each door between halls, so that there are routes to choose from.
pub fn Arena.generate(edit rng: Rng) -> Arena {
  claim result.is_sound()

  loop {
    arena = Arena.draft(edit rng)
    if not arena.passes_check() { panic("the floor plan isn't sound") }
    if arena.doors.all(door => not arena.joins_halls(door) or arena.has_way_round(door)) {
      return arena
    }
  }
}

pub fn Arena.joins_halls(self, door: Door) -> Bool {
  @rooms[door.one].purpose is :hall(_) and @rooms[door.other].purpose is :hall(_)
}

fn Arena.has_way_round(self, avoided: Door) -> Bool {
  var reached: List<RoomId> = [avoided.one], at = 0
  while at < reached.size {
    for door in @doors {
      if door != avoided and door.beyond(reached[at]) is some(room) { reached.push_unique(room) }
    }

    at += 1
  }

  reached.has(avoided.other)
}

fn Arena.draft(edit rng: Rng) -> Arena {
  var purposes = Haunt.all.map(haunt => Purpose.haunt(haunt))
  for member in 0..band_size { purposes.push(:dressing(member)) }
  rng.shuffle(edit purposes)

  var arena = Arena {
    rooms: [],
    doors: [],
    tiles: List.filled(arena_width * arena_height, Tile.wall),
  }

  arena.add_row(0, purposes[..rooms_per_row], min_room_width, edit rng)
  arena.add_row(1, Hall.all.map(hall => Purpose.hall(hall)), min_hall_width, edit rng)
  arena.add_row(2, purposes[rooms_per_row..], min_room_width, edit rng)
  for room in 0..arena.rooms.size {
    arena.add_side_door(room)
    arena.add_hall_doors(room, edit rng)
  }

  arena
}

fn Arena.add_row(edit self, row: Int, purposes: [Purpose], min_width: Int, edit rng: Rng) {
  var widths = List.filled(purposes.size, min_width)
  spare = arena_width - 1 - purposes.size * (min_width + 1)
  for _ in 0..spare { widths[rng.below(widths.size)] += 1 }

  top = 1 + row * (room_height + 1)
  var left = 1
  for at, purpose in purposes {
    for y in top..top + room_height {
      for x in left..left + widths[at] { @tiles[Spot { x, y }.index()] = :floor(@rooms.size) }
    }

    @rooms.push(Room { purpose, left, top, width: widths[at] })
    left += widths[at] + 1
  }
}

// Joins a room to the one on its right, unless either is a dressing room. The door is in the middle
// of the wall, since in a corner the manager could be beside two doors at once.
fn Arena.add_side_door(edit self, id: RoomId) {
  room = @rooms[id]
  :floor(neighbor) = @tile(Spot { x: room.right() + 2, y: room.top }) else return
  if room.purpose is :dressing(_) or @rooms[neighbor].purpose is :dressing(_) { return }
  @add_door(Door { spot: Spot { x: room.right() + 1, y: room.top + 1 }, one: id, other: neighbor })
}

// Joins a haunt to each hall that it touches, which makes ways round. A dressing room gets just one
// door, so that it's never a short cut.
fn Arena.add_hall_doors(edit self, id: RoomId, edit rng: Rng) {
  room = @rooms[id]
  if room.purpose is :hall(_) { return }

  var doors = List<Door>()
  for hall_id, hall in @rooms {
    (first, last) = (max(room.left, hall.left), min(room.right(), hall.right()))
    if hall.purpose is :hall(_) and first <= last {
      spot = Spot { x: rng.between(first, last), y: max(room.top, hall.top) - 1 }
      doors.push(Door { spot, one: id, other: hall_id })
    }
  }

  if room.purpose is :dressing(_) { doors = rng.sample(doors, 1) }
  for door in doors { @add_door(door) }
}

fn Arena.add_door(edit self, door: Door) {
  @tiles[door.spot.index()] = :doorway(@doors.size)
  @doors.push(door)
}
