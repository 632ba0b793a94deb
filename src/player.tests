// Helpers for tests that press keys and read the screen. A Session runs the view with no terminal.
import extra/term_ui as ui
import extra/tui { Frame }
import ./app { App }
import ./game { Game }
import ./view { watching_tick }

// Someone who's playing on the smallest screen, which is 79 by 24.
pub data Player { app: App, session: ui.Session }

// Starts as `--seed` does, closes the help with Enter, and then follows the script.
pub fn Player.start(seed: Int, script: Str = "") -> Player {
  var player = Player.sit_down(App.new(seed))
  player.app.open_page(:help)
  _ = player.screen()
  _ = player.follow("⏎ {script}")
  player
}

// Plays on from this game. `Game.new(seed)` is much quicker to make than the evening that `--seed`
// gives, but it's a different one, and needn't be fair.
pub fn Player.take_over(game: Game, seed: Int = 1) -> Player { Player.sit_down(App.of(seed, game)) }

fn Player.sit_down(take app: App) -> Player {
  var player = Player { app, session: ui.Session.new((79, 24)) }
  _ = player.screen()
  player
}

pub fn Player.frame(edit self) -> Frame {
  @session.render((edit provider) => with ui.View = edit provider { view.show(edit @app) })
}

pub fn Player.screen(edit self) -> Text { @frame().text() }

// Types the keys, and returns what's then on the screen.
pub fn Player.press(edit self, keys: Str) -> Text {
  @session.send_keys(keys)
  @screen()
}

// Lets real time pass, with no keys.
pub fn Player.sit(edit self, time: Duration) {
  for _ in 0..time / watching_tick {
    @session.advance(watching_tick)
    _ = @screen()
  }
}

// Presses Space this many times, and lets the clock stop by itself after each.
pub fn Player.watch(edit self, times: Int = 1) -> Text {
  for _ in 0..times {
    _ = @press(" ")
    while @app.is_watching { @sit(watching_tick) }
  }

  @screen()
}

// In a script, "k×4" is k four times, ⏎ is Enter, ␣ is a Space that's left to stop by itself, and
// the spaces aren't keys.
pub fn Player.follow(edit self, script: Str) -> Text {
  for word in script.replace("⏎", "\r").split(' ') {
    (keys, count) = word.cut_text("×")
    times = (count else "1").to_int() else panic("it's a count")
    _ = if keys == "␣" { @watch(times) } else { @press(keys.repeat(times)) }
  }

  @screen()
}
