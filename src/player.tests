// Helpers for tests that press keys and read the screen. A Session runs the view with no terminal.
import random
import extra/term_ui as ui
import extra/tui { Frame }
import ./app { App }
import ./arena { Room, Spot, arena_height, room_height }
import ./band { band_size }
import ./game { Action, Game }
import ./musician { Musician }
import ./view { action_keys, watching_tick }

// Someone who's playing on the smallest screen, which is 79 by 24.
pub data Player { app: App, session: ui.Session }

// Starts as `--seed` does, closes the help with Enter, and then follows the script.
pub fn Player.start(seed: Int, script: Str = "") -> Player {
  var player = Player.sit_down(App.new(seed))
  player.app.open_page(:help)
  _ = player.screen()
  _ = player.follow("⏎ {script}")
  player
}

// Plays on from this game. `Game.new(seed)` is much quicker to make than the evening that `--seed`
// gives, but it's a different one, and needn't be fair.
pub fn Player.take_over(game: Game, seed: Int = 1) -> Player { Player.sit_down(App.of(seed, game)) }

fn Player.sit_down(take app: App) -> Player {
  var player = Player { app, session: ui.Session.new((79, 24)) }
  _ = player.screen()
  player
}

pub fn Player.frame(edit self) -> Frame {
  @session.render((edit provider) => with ui.View = edit provider { view.show(edit @app) })
}

pub fn Player.screen(edit self) -> Text { @frame().text() }

// Types the keys, and returns what's then on the screen.
pub fn Player.press(edit self, keys: Str) -> Text {
  @session.send_keys(keys)
  @screen()
}

// Lets real time pass, with no keys.
pub fn Player.sit(edit self, time: Duration) {
  for _ in 0..time / watching_tick {
    @session.advance(watching_tick)
    _ = @screen()
  }
}

// Presses Space this many times, and lets the clock stop by itself after each.
pub fn Player.watch(edit self, times: Int = 1) -> Text {
  for _ in 0..times {
    _ = @press(" ")
    while @app.is_watching { @sit(watching_tick) }
  }

  @screen()
}

// In a script, "k×4" is k four times, ⏎ is Enter, ␣ is a Space that's left to stop by itself, and
// the spaces aren't keys.
pub fn Player.follow(edit self, script: Str) -> Text {
  for word in script.replace("⏎", "\r").split(' ') {
    (keys, count) = word.cut_text("×")
    times = (count else "1").to_int() else panic("it's a count")
    _ = if keys == "␣" { @watch(times) } else { @press(keys.repeat(times)) }
  }

  @screen()
}

// Waits a moment at a time, until a quarrel is on the screen.
pub fn Player.wait_for_quarrel(edit self) {
  while not @screen().contains("Quarrel") { _ = @press(".") }
}

// Does nothing for the rest of the evening. It skips the keys, since drawing would be slow.
pub fn Player.wait_for_show(edit self) {
  while @app.page is not :showtime {
    @app.act(:wait)
    @app.close_page()
  }
}

// Chats whenever anyone is there and otherwise waits, until the last half minute.
pub fn Player.chat_until_nearly_showtime(edit self) {
  while @app.game.time_left > 30s {
    @app.act(:talk)
    if not @app.warning.is_empty() { @app.act(:wait) }
    @app.close_page()
  }
}

// Presses z, and returns what the bottom line then says.
pub fn Player.take_back(edit self) -> Text {
  _ = @press("z")
  @bottom_line()
}

// Opens the help, checks that all of it fits, and returns the screen.
pub fn Player.read_help(edit self) -> Text {
  help = @press("?")
  expect help.contains("didn't invite.") and not help.contains("…")
  help
}

// Plays at random. It mostly keeps going the same way, so as to get round the arena.
pub type RandomPlay { rng: random.Rng, last: Action = :wait }

pub fn RandomPlay.new(seed: Int) -> RandomPlay { RandomPlay { rng: random.new(seed) } }

pub fn RandomPlay.next_action(edit self) -> Action {
  if @last is not :walk(_) or @rng.below(5) == 0 {
    @last = action_keys[@rng.below(action_keys.size)].1
  }

  @last
}

// These read the screen, from top to bottom.

const roster_top = 1 + arena_height

pub fn Player.clock(edit self) -> Text {
  (_, some(time)) = @screen().lines()[0].cut_text("Showtime in ") else panic("there's no clock")
  time
}

// What's drawn on the floor of a room.
pub fn Player.floor(edit self, room: Room) -> Text {
  @screen()
    .lines()[1 + room.top..][..room_height]
    .flat_map(row => copy row.char_list()[room.left * 2 - 1..][..room.width * 2 + 1])
    .map(each => "{each}")
    .join("")
}

pub fn Player.roster(edit self) -> List<Text> {
  @screen().lines()[roster_top..][..band_size].map(line => Text(line))
}

pub fn Player.row(edit self, name: Str) -> Text {
  @roster().first_where(line => line.starts_with(name)) else panic("they're in the band")
}

pub fn Player.starred(edit self) -> Set<Text> {
  Set.of((copy @app.game.cast.names).filter(name => @row(name).contains("★")))
}

// The lines between the roster and the keys.
pub fn Player.log(edit self) -> List<Text> {
  screen = @screen()
  lines = screen.lines()
  lines[roster_top + band_size..lines.size - 1]
    .map(line => Text(line.trim()))
    .filter(line => not line.is_empty())
}

pub fn Player.bottom_line(edit self) -> Text { @screen().lines()[23].trim() }

// What's written in the panel with this title, with one space between words.
pub fn Player.panel(edit self, title: Str) -> Text {
  lines = @screen().lines().map(line => Text(line))
  top = lines.find_where(line => line.contains(" {title} ─")) else panic("it has no {title}")
  height = lines[top + 1..].find_where(line => not line.starts_with("│")) else panic("it ends")
  lines[top + 1..][..height].join(" ").replace("│", "").words().list().join(" ")
}

// These look behind the screen.

pub fn Player.musician(self, name: Str) -> Musician {
  @app.game.musicians[@app.game.cast.names.find(name) else panic("they're in the band")]
}

pub fn Player.room_name(self, spot: Spot) -> Text {
  plan = @app.game.backstage.arena
  @app.game.cast.room_name(plan.rooms[plan.room_at(spot)].purpose)
}

// These are moments that several tests start from.

// Asks Lola, Sid and Cleo to the Dock, and sees them make peace.
pub fn after_peace_in_the_dock() -> Player {
  var player = Player.start(31, "j×6 ta4 kk l×6 klllkta4 j×4 ta4")
  expect player.clock() == "1:55:51"
  expect player.watch().contains("Peace: Dock") and player.clock() == "1:54:42"
  _ = player.press("\r")
  player
}

// Cleo and Gil make peace, with both Dex and Kit there to be the go-between.
pub fn after_peace_with_two_go_betweens() -> Player {
  Player.start(
    1863,
    "hullkk l×4 p l×6 plklp.p.llp.p .×5 jllp l×8 pljp.p .×11 ⏎ .k h×21 k... ⏎ "
      + "p .×79 p... ⏎ uta5jljjjlta5hkhhkhhta5 .×14 ⏎ .l ⏎",
  )
}

// The next chat with Kit will bring more news than the log has room for.
pub fn before_a_busy_chat() -> Player { Player.start(4, "jhhhjjjhhhhjhhhhhj t×20") }

// A chat has just brought more news than fits, in which the older lines reveal two feuds.
pub fn after_two_feuds_are_revealed() -> Player {
  Player.start(226, "hu .×44 jj l×4 jj h×18 jjjp h×8 k .×30 kk l×21 j l×5 .k h×23 kht")
}
