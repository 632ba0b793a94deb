// Draws the arena. A tile is two columns wide, so that it looks about square.
import extra/tui { Frame, Style }
import ./arena { Arena, Room, RoomId, Spot, arena_height, arena_width, room_height }
import ./backstage { Backstage, DoorState }
import ./game { Game }
import ./palette

pub const map_columns = arena_width * 2 - 1

// Fills the top row of a room, to show that something has happened there.
pub data Mark { room: RoomId, glyph: Text, style: Style }

// The figures are drawn last, so that nothing hides them.
pub fn draw(edit frame: Frame, game: Game, mark: Mark? = none) {
  draw_walls(edit frame, game.backstage.arena)
  for room in game.backstage.arena.rooms { draw_name(edit frame, game, room) }
  draw_doors(edit frame, game.backstage)
  draw_routes(edit frame, game)
  if mark is some(shown) { draw_mark(edit frame, game.backstage.arena, shown) }
  draw_figures(edit frame, game.backstage.arena, figures(game))
}

fn draw_mark(edit frame: Frame, plan: Arena, mark: Mark) {
  room = plan.rooms[mark.room]
  frame.put(room.left * 2 - 1, room.top, " {mark.glyph}".repeat(room.width) + " ", mark.style)
}

// A piece of wall, by the sides on which it goes on.
table wall_glyph(up: Bool, down: Bool, left: Bool, right: Bool) -> Str {
  true  | true  | true  | true  => "┼─"
  true  | true  | true  | false => "┤"
  true  | true  | false | true  => "├─"
  _     | _     | false | false => "│"
  true  | false | true  | true  => "┴─"
  false | true  | true  | true  => "┬─"
  true  | false | true  | false => "╯"
  true  | false | false | true  => "╰─"
  false | true  | true  | false => "╮"
  false | true  | false | true  => "╭─"
  false | false | _     | _     => "──"
}

fn is_masonry(plan: Arena, spot: Spot) -> Bool {
  spot.is_on_plan() and plan.tile(spot) is not :floor(_)
}

fn draw_walls(edit frame: Frame, plan: Arena) {
  for y in 0..arena_height {
    for x in 0..arena_width {
      spot = Spot { x, y }
      if not is_masonry(plan, spot) { continue }
      glyph = wall_glyph(
        is_masonry(plan, spot.next(:up)),
        is_masonry(plan, spot.next(:down)),
        is_masonry(plan, spot.next(:left)),
        is_masonry(plan, spot.next(:right)),
      )
      frame.put(x * 2, y, glyph, palette.wall)
    }
  }
}

// A hall's name is on its floor, and any other room's is on its outer wall.
fn draw_name(edit frame: Frame, game: Game, room: Room) {
  outer_wall = if room.top == 1 { 0 } else { room.top + room_height }
  (name, row, style) = match room.purpose {
    :dressing(member) => ("*{game.cast.names[member]}*", outer_wall, palette.member(member))
    :haunt(haunt) => (Text(haunt.title), outer_wall, palette.plain)
    :hall(hall) => (Text(hall.title), room.top, palette.wall)
  }

  frame.put(room.left * 2 + room.width - 1 - name.size / 2, row, name, style)
}

pub table door_glyph(state: DoorState, is_in_side_wall: Bool) -> Str {
  :swinging | true  => "▒"
  :swinging | false => "▒▒▒"
  :propped  | true  => "/"
  :propped  | false => "/  "
  :closed   | true  => "#"
  :closed   | false => "###"
}

pub table door_style(state: DoorState) -> Style {
  :swinging => palette.swinging_door
  :propped  => palette.good
  :closed   => palette.bad
}

fn draw_doors(edit frame: Frame, backstage: Backstage) {
  in_reach = backstage.door_in_reach()
  for id, door in backstage.arena.doors {
    state = backstage.doors[id]
    glyph = door_glyph(state, backstage.arena.tile(door.spot.next(:left)) is :floor(_))
    style = Style { ..door_style(state), reverse: in_reach == id }
    frame.put(door.spot.x * 2 - glyph.char_count() / 2, door.spot.y, glyph, style)
  }
}

// The manager can tell which way someone is going once their habits are known.
fn draw_routes(edit frame: Frame, game: Game) {
  for each in game.musicians {
    if not game.notebook.knows_habits(each.member) { continue }
    for step in each.route else continue {
      // Odd and even members use different columns, so that fewer routes hide each other.
      frame.put(step.to.x * 2 + each.member % 2, step.to.y, "·", palette.member(each.member))
    }
  }
}

// Someone or something that stands on the floor.
data Figure { spot: Spot, glyph: Text, style: Style }

fn figures(game: Game) -> List<Figure> {
  manager = game.backstage.manager
  urn = if game.backstage.urn is :standing(spot) { spot } else { manager }
  var all: List<Figure> = [Figure { spot: manager, glyph: "@", style: palette.strong }]
  for each in game.musicians {
    all.push(Figure {
      spot: each.spot,
      glyph: game.cast.initial(each.member),
      style: palette.member(each.member),
    })
  }

  all + [Figure { spot: urn, glyph: "u", style: palette.coffee }]
}

// Those who share a tile are drawn side by side, in the nearest free columns of their room.
fn draw_figures(edit frame: Frame, plan: Arena, all: [Figure]) {
  var taken = Set<(Int, Int)>()
  for figure in all {
    (middle, row) = (figure.spot.x * 2, figure.spot.y)
    room = plan.rooms[plan.room_at(figure.spot)]
    columns = List.filled_by(room.width * 2 + 1, at => room.left * 2 - 1 + at)
    free = columns.filter(each => not taken.has((each, row)))
    column = free.min_by(each => ((each - middle).abs(), each < middle))
      else panic("the narrowest room has a column for every figure")
    taken.add((column, row))
    frame.put(column, row, figure.glyph, figure.style)
  }
}

test "the band, the manager and the urn can all be drawn on any one tile" (seed: u32) {
  game = Game.new(seed)
  plan = game.backstage.arena
  for room in plan.rooms {
    for x in room.left..room.left + room.width {
      var frame = Frame.new((map_columns, arena_height))
      crowd = figures(game).map(each => Figure { ..each, spot: Spot { x, y: room.top } })
      draw_figures(edit frame, plan, crowd)
      expect crowd.all(each => frame.text().contains(each.glyph))
    }
  }
}
