// What the proofs about musicians rely on in a floor plan. Each new plan is checked for it, which
// leaves the generator free to change.
part of arena

pub spec fn Arena.is_sound(self) -> Bool {
  @has_whole_floors() and @keeps_rooms_apart() and @has_no_way_through_dressing_rooms()
}

// Every tile inside a room's walls is that room's floor.
pub spec fn Arena.has_whole_floors(self) -> Bool {
  every id, room in @rooms {
    room.width >= min_room_width and every spot: Spot {
      if room.contains(spot) { @tile(spot) == :floor(id) }
    }
  }
}

pub spec fn Room.contains(self, spot: Spot) -> Bool {
  @left <= spot.x < @left + @width and @top <= spot.y < @top + room_height
}

// The only way from one room to another is through a door that's listed as joining them.
pub spec fn Arena.keeps_rooms_apart(self) -> Bool {
  every from: Spot {
    every step: Step {
      if @tile(from) is :floor(room) and @is_step(from, step) {
        step.room < @rooms.size and match step.door {
          none => step.room == room
          some(door) => door < @doors.size and @doors[door].joins(room, step.room)
        }
      }
    }
  }
}

pub spec fn Door.joins(self, a: RoomId, b: RoomId) -> Bool {
  (@one == a and @other == b) or (@one == b and @other == a)
}

// Whoever leaves a dressing room comes out on the spot that they went in from.
pub spec fn Arena.has_no_way_through_dressing_rooms(self) -> Bool {
  every id, room in @rooms {
    every outside: Spot {
      every exit: Spot {
        if room.purpose is :dressing(_) and @enters(outside, id) and @leaves(id, exit) {
          exit == outside
        }
      }
    }
  }
}

pub spec fn Arena.enters(self, from: Spot, room: RoomId) -> Bool {
  @tile(from) is :floor(here)
    and here != room
    and any step: Step { @is_step(from, step) and step.room == room }
}

pub spec fn Arena.leaves(self, room: RoomId, to: Spot) -> Bool {
  any from: Spot {
    @tile(from) == :floor(room)
      and any step: Step { @is_step(from, step) and step.room != room and step.to == to }
  }
}

// A step, and the spot and the room that it's taken from.
data Move { from: Spot, room: RoomId, step: Step }

fn Arena.moves(self) -> List<Move> {
  claim every from: Spot {
    every step: Step {
      if @tile(from) is :floor(room) and @is_step(from, step) {
        result.has(Move { from, room, step })
      }
    }
  }

  var moves = List<Move>()
  for index in 0..arena_width * arena_height {
    invariant every move: Move {
      if @tile(move.from) == :floor(move.room)
          and @is_step(move.from, move.step)
          and move.from.index() < index {
        moves.has(move)
      }
    }

    from = Spot { x: index % arena_width, y: index / arena_width }
    :floor(room) = @tile(from) else continue
    for direction in Direction.all {
      if @step(from, direction) is some(step) { moves.push(Move { from, room, step }) }
    }
  }

  moves
}

fn Arena.passes_check(self) -> Bool {
  claim if result { @is_sound() }

  @check_floors() and @check_doors() and @check_dressing_rooms()
}

fn Arena.check_floors(self) -> Bool {
  claim if result { @has_whole_floors() }

  for id, room in @rooms {
    if room.width < min_room_width { return false }
    for y in room.top..room.top + room_height {
      invariant every spot: Spot {
        if room.contains(spot) and spot.y < y { @tile(spot) == :floor(id) }
      }

      for x in room.left..room.left + room.width {
        if @tile(Spot { x, y }) != :floor(id) { return false }
      }
    }
  }

  true
}

fn Arena.check_doors(self) -> Bool {
  claim if result { @keeps_rooms_apart() }

  @moves().all(move => {
    move.step.room < @rooms.size and match move.step.door {
      none => move.step.room == move.room
      some(door) => door < @doors.size and @doors[door].beyond(move.room) == move.step.room
    }
  })
}

fn Arena.check_dressing_rooms(self) -> Bool {
  claim if result { @has_no_way_through_dressing_rooms() }

  crossings = @moves().filter(move => move.step.room != move.room)

  crossings.all(way_in => {
    @rooms[way_in.step.room].purpose is not :dressing(_)
      or crossings.all(out => out.room != way_in.step.room or out.step.to == way_in.from)
  })
}
