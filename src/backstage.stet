// The manager, and the things in the arena that the manager can change: the doors and the urn.
import random { Rng }
import ./arena { Arena, Direction, Door, DoorId, RoomId, Spot, Step }
import ./refusal { Refusal }

pub type DoorState =
  | swinging  // Anyone can walk through it, but nobody can see through it.
  | propped   // Anyone can walk or see through it.
  | closed    // It's locked, and only the manager has the key.

pub type Urn = carried | standing(Spot)

// How many tiles away a door can be worked, or the urn picked up.
const reach = 2

pub type Backstage {
  pub readonly arena: Frozen<Arena>,
  pub readonly doors: List<DoorState>,
  pub readonly manager: Spot,
  pub readonly urn: Urn,
}
  claim @arena.is_sound() and @doors.size == @arena.doors.size

  // The manager is never in a wall, and the urn is never in a dressing room.
  claim @arena.tile(@manager) is :floor(room) and room < @arena.rooms.size
  claim is_common_ground(@arena, if @urn is :standing(spot) { spot } else { @manager })

spec fn is_common_ground(plan: Arena, spot: Spot) -> Bool {
  plan.tile(spot) is :floor(room)
    and room < plan.rooms.size
    and plan.rooms[room].purpose is not :dressing(_)
}

// The doors between halls start propped, and the manager starts in Catering, beside the urn.
pub fn Backstage.generate(edit rng: Rng) -> Backstage {
  plan = Arena.generate(edit rng)
  doors = plan.doors.map(door => if plan.joins_halls(door) {
    DoorState.propped
  } else {
    DoorState.swinging
  })

  catering = plan.rooms[plan.room_for(:haunt(:catering))]
  urn = Spot { x: catering.left + 1, y: catering.top }
  Backstage { arena: Frozen.of(plan), doors, manager: urn.next(:right), urn: :standing(urn) }
}

pub fn Backstage.manager_room(self) -> RoomId { @arena.room_at(@manager) }

pub fn Backstage.urn_room(self) -> RoomId {
  if @urn is :standing(spot) { @arena.room_at(spot) } else { @manager_room() }
}

// Whether someone in `from` can see into `room`: it's their own, or is behind a propped door of it.
pub fn Backstage.is_in_sight(self, from: RoomId, room: RoomId) -> Bool {
  claim result
    == (from == room or any id in 0..@arena.doors.size {
      @doors.get(id) == some(:propped) and @arena.doors[id].joins(from, room)
    })

  if from == room { return true }
  for id, door in @arena.doors {
    if @doors[id] is :propped and door.beyond(from) == some(room) { return true }
  }

  false
}

// It's one step from `from` to `to`, and not through a closed door.
pub spec fn Backstage.is_open_step(self, from: Spot, to: Spot) -> Bool {
  any step: Step {
    @arena.is_step(from, step)
      and step.to == to
      and not (step.door is some(door) and @doors.get(door) == some(:closed))
  }
}

// The manager can pass a closed door, which stays closed.
pub fn Backstage.walk(edit self, direction: Direction) {
  claim if succeeds {
    any step: Step { @arena.is_step(old @manager, step) and step.to == @manager }
  }

  step = @arena.step(@manager, direction) else @sidestep(direction) else fail Refusal.wall
  if @urn is :carried and @arena.rooms[step.room].purpose is :dressing(_) {
    fail Refusal.urn_too_wide
  }

  @manager = step.to
}

// A manager who misses a door by one tile steps sideways, to line up with it.
fn Backstage.sidestep(self, direction: Direction) -> Step? {
  for side in Direction.all {
    step = @arena.step(@manager, side) else continue
    if step.door is none and @arena.tile(step.to.next(direction)) is :doorway(_) { return step }
  }

  none
}

// The nearest door of the manager's room, if it's near enough.
pub fn Backstage.door_in_reach(self) -> DoorId? {
  room = @manager_room()
  var nearest: DoorId? = none, least = reach + 1
  for id, door in @arena.doors {
    if door.beyond(room) is not none and @manager.distance(door.spot) < least {
      (nearest, least) = (id, @manager.distance(door.spot))
    }
  }

  nearest
}

// Puts the door in reach into that state, or lets it swing if it's in that state already.
pub fn Backstage.toggle_door(edit self, state: DoorState) {
  door = @door_in_reach() else fail Refusal.no_door
  @set_door(door, if @doors[door] == state { :swinging } else { state })
}

// Picks the urn up, or puts it down where the manager stands.
pub fn Backstage.toggle_urn(edit self) {
  match @urn {
    :carried => @urn = :standing(@manager)
    :standing(spot) if @urn_room() == @manager_room() and @manager.distance(spot) <= reach =>
      @urn = :carried
    :standing(_) => fail Refusal.no_urn
  }
}

pub fn Backstage.set_door(edit self, door: DoorId, state: DoorState) { @doors[door] = state }

// Lets any of these doors that's closed swing again.
pub fn Backstage.unlock(edit self, doors: [DoorId]) {
  claim identical(self, Backstage { ..old self, doors: @doors })
  claim every id, was in old @doors {
    @doors[id] == if was is :closed and doors.has(id) { :swinging } else { was }
  }

  for door in doors {
    if @doors[door] is :closed { @set_door(door, :swinging) }
  }
}
