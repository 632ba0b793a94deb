import ./habits { Habit }
import ./player { Player }
import ./rehearsal

// These test the keys.

test "each key does what the help says" {
  (keys, action) = each(
    ("\x1b[A", Action.walk(:up)),
    ("\x1b[B", Action.walk(:down)),
    ("\x1b[D", Action.walk(:left)),
    ("\x1b[C", Action.walk(:right)),
    ("k", Action.walk(:up)),
    ("j", Action.walk(:down)),
    ("h", Action.walk(:left)),
    ("l", Action.walk(:right)),
    ("p", Action.prop_door),
    ("c", Action.close_door),
    ("u", Action.move_urn),
    ("t", Action.talk),
    (".", Action.wait),
  )

  // The stand-in gets to places where every action is allowed.
  var game = Game.new(1), allowed = 0
  for next in rehearsal.play(game).actions {
    var player = Player.take_over(game), expected = copy game
    _ = game.act(next)
    _ = expected.act(action) catch _ { continue }
    _ = player.press(keys)
    expect player.app.game == expected
    allowed += 1
    if allowed == 5 { break }
  }

  expect allowed == 5
}

test "the manager carries the urn, and the clock runs down" {
  var player = Player.take_over(Game.new(1))
  expect player.screen().contains("u @") and player.clock() == "2:00:00"
  expect player.press("u\x1b[B").contains("@u") and player.clock() == "1:59:51"
}

test "a refusal is explained until the next action" {
  var player = Player.take_over(Game.new(1))
  expect player.press("c").contains("There's no door within reach.")
  expect not player.press(".").contains("There's no door")
}

test "the stand-in's keys win the game" {
  var player = Player.take_over(Game.new(1)), peaces = 0
  for action in rehearsal.play(player.app.game).actions {
    (key, _) = action_keys.first_where(((_, bound)) => bound == action) else panic("it has a key")
    player.session.send_event(:key(key, :plain))
    if player.screen().contains("Peace: ") { peaces += 1 }
    _ = player.press("\r")
  }

  expect peaces == 6 and player.screen().contains("Showtime: reunited")
  expect player.screen().count("/|\\") == 5
}

test "quitting has to be confirmed" {
  var player = Player.take_over(Game.new(1))
  expect player.press("q").contains("--seed 1") and player.press("n").contains("Catering")
  expect not player.session.has_quit()
  _ = player.press("qy")
  expect player.session.has_quit()
}

test "any keys can be pressed, on a screen of any size" (
  seed: u8,
  choices: List<u8>,
  columns: u8,
  rows: u8,
) {
  var player = Player.take_over(Game.new(seed))
  for choice in choices {
    events = player.session.active_events()
    player.session.send_event(events[choice % events.size])
    expect player.screen().lines().size <= 24
    if player.session.has_quit() { return }
  }

  player.session.resize((Int(columns), Int(rows)))
  _ = player.screen()
}

// These test the clock that Space runs.

test "the clock runs only after Space, and until Space or a move" {
  var player = Player.take_over(Game.new(1))
  player.sit(1s)
  _ = player.press(" ")
  player.sit(1s)
  expect player.app.game.time_left == 2h - 1m

  _ = player.press(each(" ", "h", "n"))
  stopped_at = player.app.game.time_left
  player.sit(1s)
  expect player.app.game.time_left == stopped_at
}

test "the clock stops by itself when something happens" {
  var player = Player.take_over(Game.new(1))
  _ = player.press(" ")
  player.sit(20s)
  expect not player.app.is_watching and player.screen().contains("is on the move.")
  expect player.app.game.time_left
    == 2h - (Game.new(1).musicians.map(each => each.stay_left).min() else 0s)
}

test "the clock stops for news even if it's in the same words as the last" {
  var app = App.of(17, Game.new(17)), repeats = 0
  while not app.game.is_over() {
    var ahead = copy app.game
    (events, told) = (ahead.act(:wait), app.log.lines.size)
    app.watch()
    expect app.is_watching == (events.is_empty() and not app.game.is_over())
    if not events.is_empty() and app.log.lines.size == told { repeats += 1 }
    app.close_page()
  }

  expect repeats > 0
}

// These test the roster.

test "the roster hides the grudges until they're learned" {
  var player = Player.take_over(Game.new(1))
  screen = player.screen().replace("? help", "")
  expect screen.count("?") == 20 and not screen.contains("×") and not screen.contains("no coffee")
  player.wait_for_quarrel()
  expect player.press("\r").count("×") >= 2
}

test "the roster marks each bond that's known" {
  var game = Game.new(1)
  for action in rehearsal.play(game).actions {
    if game.act(action).last() is not some(:peace(_)) { continue }
    var player = Player.take_over(game)
    for member, line in player.roster() {
      for other in 0..5 {
        if other == member { continue }
        mark = if game.notebook.bond(game.band, member, other) is :unknown {
          "?"
        } else if game.band.trusts(member, other) {
          "♥"
        } else {
          "×"
        }

        expect line.contains("{mark}{game.cast.initial(other)}")
      }
    }
  }
}

test "the longest row of the roster fits on the smallest screen, star and all" {
  player = Player.start(13, "kkkkt")
  (game, finn) = (player.app.game, player.musician("Finn").member)
  habits = [
    Habit { want: :own_room, stay: 6s },
    Habit { want: :haunt(:stage), stay: 6s },
    Habit { want: :haunt(:dock), stay: 6s },
  ]

  // He drinks no coffee, and is shut out of his own room.
  var backstage = copy game.backstage, who = Musician.new(finn, habits, game.backstage)
  while who.habit_index != 2 { _ = who.act(backstage, []) }
  home = backstage.arena.room_for(:dressing(finn))
  backstage.set_door(
    backstage.arena.doors.find_where(door => door.one == home) else panic("it has a door"),
    :closed,
  )
  while who.route is not none { _ = who.act(backstage, []) }

  var session = ui.Session.new((79, 1))
  row = session
    .render((edit provider) => with ui.View = edit provider { roster_line(game, who) })
    .text()
  expect row.contains("★") and row.contains("Can't get to their room; will wait 8m (no coffee)")
}

// These test the terminal's size.

test "a terminal that's too small says so, and takes no moves" {
  var player = Player.take_over(Game.new(1))
  player.session.resize((60, 20))
  expect player.screen().contains("Make the terminal at least 79 columns")
  _ = player.press("...")
  expect player.app.game.time_left == 2h
}

test "the evening outlasts a terminal that's too small, on which q quits without asking" {
  var player = Player.start(13, "kk")
  player.session.resize((70, 24))
  expect player.screen().trim()
    == "Make the terminal at least 79 columns by 24 rows, or press q to quit."
  player.session.resize((79, 24))
  expect player.clock() == "1:59:54"

  player.session.resize((70, 24))
  _ = player.screen()
  _ = player.press("q")
  expect player.session.has_quit()
}

test "a wider terminal shows the same screen, in the middle" (seed: u8, choices: List<u8>) {
  var player = Player.take_over(Game.new(seed))
  for choice in choices {
    events = player.session.active_events()
    player.session.send_event(events[choice % events.size])
    screen = player.screen()
    if player.session.has_quit() { return }
    for (columns, margin) in [(80, 0), (99, 10)] {
      var wide = copy player
      wide.session.resize((columns, 24))
      expect wide.screen()
          .lines()
          .map(line => Text(line.trim_prefix(" ".repeat(margin))))
          .join("\n")
        == screen.lines().join("\n")
    }
  }
}
