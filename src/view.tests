// A Session runs the view with no terminal.

type Player { app: App, session: ui.Session }

fn Player.new(seed: Int) -> Player {
  var player = Player { app: App.new(Game.new(seed)), session: ui.Session.new((80, 24)) }
  _ = player.screen()
  player
}

fn Player.screen(edit self) -> Text {
  @session.render((edit provider) => with ui.View = edit provider { show(edit @app) }).text()
}

// Types the keys, and returns what's then on the screen.
fn Player.press(edit self, keys: Str) -> Text {
  @session.send_keys(keys)
  @screen()
}

test "the map names every room" (seed: u32) {
  var player = Player.new(seed)
  screen = player.screen()
  for room in player.app.game.backstage.arena.rooms {
    name = player.app.game.cast.room_name(room.purpose).trim_suffix("'s room")
    expect screen.contains(name)
  }
}

test "the manager carries the urn, and the clock runs down" {
  var player = Player.new(1)
  expect player.screen().contains("Showtime in 2:00:00") and player.screen().contains("u @")
  screen = player.press("u\x1b[B")
  expect screen.contains("Showtime in 1:59:51") and screen.contains("@u")
}

test "a refusal is explained until the next action" {
  var player = Player.new(1)
  expect player.press("c").contains("There's no door within reach.")
  expect not player.press(".").contains("There's no door")
}

test "a terminal that's too small says so, and takes no moves" {
  var player = Player.new(1)
  player.session.resize((60, 20))
  expect player.screen().contains("Make the terminal at least 79 columns")
  _ = player.press("...")
  expect player.app.game.time_left == 2h
}

test "the roster hides the grudges until they're learned" {
  var player = Player.new(1)
  expect player.screen().count("?") == 20 and not player.screen().contains("×")
  while not player.screen().contains("quarrelled") { _ = player.press(".") }
  expect player.screen().count("×") >= 2
}
