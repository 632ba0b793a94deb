import extra/tui { Run }
import ./game { Action }
import ./player { Player }
import ./rehearsal

test "the map names every room" (seed: u32) {
  var player = Player.take_over(Game.new(seed))
  screen = player.screen()
  for room in player.app.game.backstage.arena.rooms {
    name = player.app.game.cast.room_name(room.purpose).trim_suffix("'s room")
    expect screen.contains(name)
  }
}

test "a door is drawn as it's closed, propped or swinging" {
  var game = Game.new(1)
  is_in_side_wall = each(true, false)
  for action in rehearsal.play(game).actions {
    _ = game.act(action)
    spot = game.backstage.arena.doors[game.backstage.door_in_reach() else continue].spot
    if (game.backstage.arena.tile(spot.next(:left)) is :floor(_)) != is_in_side_wall { continue }

    var player = Player.take_over(game)
    column = if is_in_side_wall { spot.x * 2 } else { spot.x * 2 - 1 }
    for (key, glyph) in [("c", '#'), ("p", '/'), ("p", '▒')] {
      expect player.press(key).lines()[spot.y + 1].char_list()[column] == glyph
    }

    return
  }

  panic("the stand-in passed no such door")
}

test "a musician's trail is drawn from their first turn after a request, all the way to the room" {
  var player = Player.start(13, "kkkkta3.")
  expect not player.screen().contains("·")
  _ = player.press(".")
  expect player.clock() == "1:58:42"
  game = copy player.app.game
  crossed = game.backstage.arena.rooms.filter(room => player.floor(room).contains("·"))
  expect Set.of(crossed.map(room => game.cast.room_name(room.purpose)))
    == Set.of<Text>(["Crossover", "Gallery", "Press"])
}

test "a stranger leaves no trail" {
  var player = Player.start(13)
  screen = player.watch(4)
  expect player.clock() == "1:47:00" and player.log().last() == "Wren is on the move."
  expect not screen.contains("·")
}

test "the hearts of a peace don't hide those who made it" {
  var player = Player.take_over(Game.new(1))
  for action in rehearsal.play(player.app.game).actions {
    player.app.act(action)
    :meeting(scene) = copy player.app.page else continue
    floor = player.floor(player.app.game.backstage.arena.rooms[scene.room])
    for each in player.app.game.musicians {
      if each.room == scene.room {
        expect floor.contains(player.app.game.cast.initial(each.member))
      }
    }

    player.app.close_page()
  }
}

test "a musician who shares a tile with three others is still drawn" {
  var game = rehearsal.fair_game(7), crowds = 0
  for action in rehearsal.play(game).actions {
    _ = game.act(action)
    here = game.musicians.filter(each => each.spot == game.backstage.manager)
    if here.size < 3 { continue }
    var player = Player.take_over(game)
    floor = player.floor(game.backstage.arena.rooms[here[0].room])
    expect here.all(each => floor.contains(game.cast.initial(each.member)))
    crowds += 1
  }

  expect crowds > 0
}

// Whether the glyph is in that spot's row and room. The style tells it from a letter of a name.
fn is_drawn(rows: [List<Run>], game: Game, spot: Spot, glyph: Str, style: Style) -> Bool {
  room = game.backstage.arena.rooms[game.backstage.arena.room_at(spot)]
  cells = rows[1 + spot.y].flat_map(run => run.text.char_list().map(each => ("{each}", run.style)))
  cells[room.left * 2 - 1..][..room.width * 2 + 1].has((Text(glyph), style))
}

fn Player.check_everyone_is_drawn(edit self) {
  (rows, game) = (@frame().runs(), @app.game)
  manager = game.backstage.manager
  urn = if game.backstage.urn is :standing(spot) { spot } else { manager }
  expect is_drawn(rows, game, manager, "@", palette.strong)
  expect is_drawn(rows, game, urn, "u", palette.coffee)
  for each in game.musicians {
    expect is_drawn(
      rows,
      game,
      each.spot,
      game.cast.initial(each.member),
      palette.member(each.member),
    )
  }
}

// The stand-in gathers crowds and makes peace, and a manager who waits sees quarrels.
test "everyone is on the map all evening, and so is the urn" (seed: u32, is_idle: Bool) {
  var player = Player.take_over(Game.new(seed))
  actions = if is_idle {
    List.filled(600, Action.wait)
  } else {
    rehearsal.play(player.app.game).actions
  }

  for action in actions {
    player.app.act(action)
    if player.app.page is :showtime { return }
    player.check_everyone_is_drawn()
    player.app.close_page()
  }
}
