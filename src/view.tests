import ./arena { Spot }
import ./band { Group }
import ./game { Quarrel }
import ./habits { Habit }
import ./player { Player, after_peace_with_two_go_betweens }
import ./rehearsal

test "the map names every room" (seed: u32) {
  var player = Player.take_over(Game.new(seed))
  screen = player.screen()
  for room in player.app.game.backstage.arena.rooms {
    name = player.app.game.cast.room_name(room.purpose).trim_suffix("'s room")
    expect screen.contains(name)
  }
}

test "the manager carries the urn, and the clock runs down" {
  var player = Player.take_over(Game.new(1))
  expect player.screen().contains("u @") and player.clock() == "2:00:00"
  expect player.press("u\x1b[B").contains("@u") and player.clock() == "1:59:51"
}

test "a refusal is explained until the next action" {
  var player = Player.take_over(Game.new(1))
  expect player.press("c").contains("There's no door within reach.")
  expect not player.press(".").contains("There's no door")
}

test "a terminal that's too small says so, and takes no moves" {
  var player = Player.take_over(Game.new(1))
  player.session.resize((60, 20))
  expect player.screen().contains("Make the terminal at least 79 columns")
  _ = player.press("...")
  expect player.app.game.time_left == 2h
}

test "a wider terminal shows the same screen, in the middle" (seed: u8, choices: List<u8>) {
  var player = Player.take_over(Game.new(seed))
  for choice in choices {
    events = player.session.active_events()
    player.session.send_event(events[choice % events.size])
    screen = player.screen()
    if player.session.has_quit() { return }
    for (columns, margin) in [(80, 0), (99, 10)] {
      var wide = copy player
      wide.session.resize((columns, 24))
      expect wide.screen()
          .lines()
          .map(line => Text(line.trim_prefix(" ".repeat(margin))))
          .join("\n")
        == screen.lines().join("\n")
    }
  }
}

test "the roster hides the grudges until they're learned" {
  var player = Player.take_over(Game.new(1))
  screen = player.screen().replace("? help", "")
  expect screen.count("?") == 20 and not screen.contains("×") and not screen.contains("no coffee")
  player.wait_for_quarrel()
  expect player.press("\r").count("×") >= 2
}

test "a quarrel says whether it was for want of a go-between, or because of a second feud" {
  game = Game.new(1)
  for (a, b) in game.band.feuds() {
    for third in 0..5 {
      present = Group.of([a, b, third])
      :quarrel(one, other) = game.band.judge(present) else continue
      has_second_feud = third != a and third != b
      scene = scenes.quarrel(game, Quarrel { one, other, present, room: 0 })
      expect scene.paragraphs[1].contains("more than one feud") == has_second_feud
    }
  }
}

test "a quarrel stays on the screen, with the clock stopped, until Enter" {
  var player = Player.take_over(Game.new(1))
  player.wait_for_quarrel()
  screen = player.screen()
  expect screen.contains("nobody here whom they both trust") and screen.contains("! ! !")
  expect player.press("..hh") == screen
  expect player.press("\r").contains("quarrelled.")
}

test "the stand-in's keys win the game" {
  var player = Player.take_over(Game.new(1)), peaces = 0
  for action in rehearsal.play(player.app.game).actions {
    (key, _) = action_keys.first_where(((_, bound)) => bound == action) else panic("it has a key")
    player.session.send_event(:key(key, :plain))
    if player.screen().contains("Peace: ") { peaces += 1 }
    _ = player.press("\r")
  }

  expect peaces == 6 and player.screen().contains("Showtime: reunited")
  expect player.screen().count("/|\\") == 5
}

test "at showtime, a manager who did nothing is shown what would have worked, and can try again" {
  seed = each(1, 2, 3)
  var player = Player.take_over(Game.new(seed), seed)
  player.wait_for_show()
  expect player.clock() == "0:00:00"
  expect player.screen().count(", with ") == player.app.game.band.feuds().size

  expect player.screen().count("/|\\") == player.app.game.band.largest_lineup().size

  var other = copy player
  _ = player.press("r")
  expect player.clock() == "2:00:00" and player.app.game == Game.new(seed)
  _ = other.press("b")
  expect other.clock() == "2:00:00" and other.app.seed != seed
}

test "the help fits on the smallest screen, and takes no time to read" {
  var player = Player.take_over(Game.new(1))
  _ = player.read_help()
  expect player.press("..\r").contains("Catering") and player.app.game.time_left == 2h
}

test "the notebook has only what's been learned" {
  var player = Player.take_over(Game.new(1))
  screen = player.press("n")
  expect screen.count("You haven't talked yet.") == 5 and screen.contains("6 feuds still to find")

  _ = player.press("\r")
  player.wait_for_quarrel()
  expect player.press("\rn").contains("You know of no go-between yet.")
}

test "quitting has to be confirmed" {
  var player = Player.take_over(Game.new(1))
  expect player.press("q").contains("--seed 1") and player.press("n").contains("Catering")
  expect not player.session.has_quit()
  _ = player.press("qy")
  expect player.session.has_quit()
}

test "the clock runs only after Space, and until Space or a move" {
  var player = Player.take_over(Game.new(1))
  player.sit(1s)
  _ = player.press(" ")
  player.sit(1s)
  expect player.app.game.time_left == 2h - 1m

  _ = player.press(each(" ", "h", "n"))
  stopped_at = player.app.game.time_left
  player.sit(1s)
  expect player.app.game.time_left == stopped_at
}

test "the clock stops by itself when something happens" {
  var player = Player.take_over(Game.new(1))
  _ = player.press(" ")
  player.sit(20s)
  expect not player.app.is_watching and player.screen().contains("is on the move.")
  expect player.app.game.time_left
    == 2h - (Game.new(1).musicians.map(each => each.stay_left).min() else 0s)
}

test "the clock stops for news even if it's in the same words as the last" {
  var app = App.of(17, Game.new(17)), repeats = 0
  while not app.game.is_over() {
    var ahead = copy app.game
    (events, told) = (ahead.act(:wait), app.log.lines.size)
    app.watch()
    expect app.is_watching == (events.is_empty() and not app.game.is_over())
    if not events.is_empty() and app.log.lines.size == told { repeats += 1 }
    app.close_page()
  }

  expect repeats > 0
}

test "any keys can be pressed, on a screen of any size" (
  seed: u8,
  choices: List<u8>,
  columns: u8,
  rows: u8,
) {
  var player = Player.take_over(Game.new(seed))
  for choice in choices {
    events = player.session.active_events()
    player.session.send_event(events[choice % events.size])
    expect player.screen().lines().size <= 24
    if player.session.has_quit() { return }
  }

  player.session.resize((Int(columns), Int(rows)))
  _ = player.screen()
}

test "each key does what the help says" {
  (keys, action) = each(
    ("\x1b[A", Action.walk(:up)),
    ("\x1b[B", Action.walk(:down)),
    ("\x1b[D", Action.walk(:left)),
    ("\x1b[C", Action.walk(:right)),
    ("k", Action.walk(:up)),
    ("j", Action.walk(:down)),
    ("h", Action.walk(:left)),
    ("l", Action.walk(:right)),
    ("p", Action.prop_door),
    ("c", Action.close_door),
    ("u", Action.move_urn),
    ("t", Action.talk),
    (".", Action.wait),
  )

  // The stand-in gets to places where every action is allowed.
  var game = Game.new(1), allowed = 0
  for next in rehearsal.play(game).actions {
    var player = Player.take_over(game), expected = copy game
    _ = game.act(next)
    _ = expected.act(action) catch _ { continue }
    _ = player.press(keys)
    expect player.app.game == expected
    allowed += 1
    if allowed == 5 { break }
  }

  expect allowed == 5
}

test "a door is drawn as it's closed, propped or swinging" {
  var game = Game.new(1)
  is_in_side_wall = each(true, false)
  for action in rehearsal.play(game).actions {
    _ = game.act(action)
    spot = game.backstage.arena.doors[game.backstage.door_in_reach() else continue].spot
    if (game.backstage.arena.tile(spot.next(:left)) is :floor(_)) != is_in_side_wall { continue }

    var player = Player.take_over(game)
    column = if is_in_side_wall { spot.x * 2 } else { spot.x * 2 - 1 }
    for (key, glyph) in [("c", '#'), ("p", '/'), ("p", '▒')] {
      expect player.press(key).lines()[spot.y + 1].char_list()[column] == glyph
    }

    return
  }

  panic("the stand-in passed no such door")
}

test "the roster marks each bond that's known" {
  var game = Game.new(1)
  for action in rehearsal.play(game).actions {
    if game.act(action).last() is not some(:peace(_)) { continue }
    var player = Player.take_over(game)
    for member, line in player.roster() {
      for other in 0..5 {
        if other == member { continue }
        mark = if game.notebook.bond(game.band, member, other) is :unknown {
          "?"
        } else if game.band.trusts(member, other) {
          "♥"
        } else {
          "×"
        }

        expect line.contains("{mark}{game.cast.initial(other)}")
      }
    }
  }
}

test "the hearts of a peace don't hide those who made it" {
  var player = Player.take_over(Game.new(1))
  for action in rehearsal.play(player.app.game).actions {
    player.app.act(action)
    :meeting(scene) = copy player.app.page else continue
    floor = player.floor(player.app.game.backstage.arena.rooms[scene.room])
    for each in player.app.game.musicians {
      if each.room == scene.room {
        expect floor.contains(player.app.game.cast.initial(each.member))
      }
    }

    player.app.close_page()
  }
}

test "a musician who shares a tile with three others is still drawn" {
  var game = rehearsal.fair_game(7), crowds = 0
  for action in rehearsal.play(game).actions {
    _ = game.act(action)
    here = game.musicians.filter(each => each.spot == game.backstage.manager)
    if here.size < 3 { continue }
    var player = Player.take_over(game)
    floor = player.floor(game.backstage.arena.rooms[here[0].room])
    expect here.all(each => floor.contains(game.cast.initial(each.member)))
    crowds += 1
  }

  expect crowds > 0
}

// Whether the glyph is in that spot's row and room. The style tells it from a letter of a name.
fn is_drawn(rows: [List<Run>], game: Game, spot: Spot, glyph: Str, style: Style) -> Bool {
  room = game.backstage.arena.rooms[game.backstage.arena.room_at(spot)]
  cells = rows[1 + spot.y].flat_map(run => run.text.char_list().map(each => ("{each}", run.style)))
  cells[room.left * 2 - 1..][..room.width * 2 + 1].has((Text(glyph), style))
}

fn Player.check_everyone_is_drawn(edit self) {
  (rows, game) = (@frame().runs(), @app.game)
  manager = game.backstage.manager
  urn = if game.backstage.urn is :standing(spot) { spot } else { manager }
  expect is_drawn(rows, game, manager, "@", palette.strong)
  expect is_drawn(rows, game, urn, "u", palette.coffee)
  for each in game.musicians {
    expect is_drawn(
      rows,
      game,
      each.spot,
      game.cast.initial(each.member),
      palette.member(each.member),
    )
  }
}

// The stand-in gathers crowds and makes peace, and a manager who waits sees quarrels.
test "everyone is on the map all evening, and so is the urn" (seed: u32, is_idle: Bool) {
  var player = Player.take_over(Game.new(seed))
  actions = if is_idle {
    List.filled(600, Action.wait)
  } else {
    rehearsal.play(player.app.game).actions
  }

  for action in actions {
    player.app.act(action)
    if player.app.page is :showtime { return }
    player.check_everyone_is_drawn()
    player.app.close_page()
  }
}

test "the key line and the help tell of asking, and fit on the smallest screen" {
  var player = Player.start(13)
  keys = player.bottom_line()
  expect keys.contains(" a ask ") and keys.ends_with("q quit")
  help = player.read_help()
  expect help.contains("Ask one who owes a favour") and help.contains("They stay 15 minutes.")
}

test "the longest row of the roster fits on the smallest screen, star and all" {
  player = Player.start(13, "kkkkt")
  (game, finn) = (player.app.game, player.musician("Finn").member)
  habits = [
    Habit { want: :own_room, stay: 6s },
    Habit { want: :haunt(:stage), stay: 6s },
    Habit { want: :haunt(:dock), stay: 6s },
  ]

  // He drinks no coffee, and is shut out of his own room.
  var backstage = copy game.backstage, who = Musician.new(finn, habits, game.backstage)
  while who.habit_index != 2 { _ = who.act(backstage, []) }
  home = backstage.arena.room_for(:dressing(finn))
  backstage.set_door(
    backstage.arena.doors.find_where(door => door.one == home) else panic("it has a door"),
    :closed,
  )
  while who.route is not none { _ = who.act(backstage, []) }

  var session = ui.Session.new((79, 1))
  row = session
    .render((edit provider) => with ui.View = edit provider { roster_line(game, who) })
    .text()
  expect row.contains("★") and row.contains("Can't get to their room; will wait 8m (no coffee)")
}

test "the key line and the help tell of z, and leave out no other key" {
  var player = Player.start(13)
  expect player.bottom_line()
    == "←↑↓→ walk p/c door u urn t talk a ask space wait z undo n notes ? help q quit"
  _ = player.press(" ")
  expect player.bottom_line().ends_with("z take it back")

  help = player.read_help()
  for key in ["arrows", "t", "a", "u", "p", "c", "z", "n"] { expect help.contains("│ {key} ") }
  expect help.contains("Take back your last action, unless it made a peace.")
}

test "a musician's trail is drawn from their first turn after a request, all the way to the room" {
  var player = Player.start(13, "kkkkta3.")
  expect not player.screen().contains("·")
  _ = player.press(".")
  expect player.clock() == "1:58:42"
  game = copy player.app.game
  crossed = game.backstage.arena.rooms.filter(room => player.floor(room).contains("·"))
  expect Set.of(crossed.map(room => game.cast.room_name(room.purpose)))
    == Set.of<Text>(["Crossover", "Gallery", "Press"])
}

test "a stranger leaves no trail" {
  var player = Player.start(13)
  screen = player.watch(4)
  expect player.clock() == "1:47:00" and player.log().last() == "Wren is on the move."
  expect not screen.contains("·")
}

test "the notebook gives habits, who's off coffee, and each known feud's go-betweens" {
  var player = after_peace_with_two_go_betweens()
  _ = player.press("n")
  habits = player.panel("Habits")
  expect habits.contains("Cleo Own room 6m, Dock 10m, Workshop 8m. Never touches coffee.")
  expect habits.contains("Kit Own room 15m, Stage 7m, coffee 5m. Off coffee for 4m.")
  expect player.panel("Feuds")
    == "Dex and Juno, over the hotel bill. Both trust Kit and Gil. 1 feud still to find out about."
}

test "a peace tells what the feud was really about" {
  var player = Player.start(31, "j×6 ta4 kk l×6 klllkta4 j×4 ta4 ␣")
  expect player.clock() == "1:54:42"
  expect player.panel("Peace: Dock")
    == "Cleo and Lola freeze. Sid, whom they both trust, asks what really happened with the van. "
      + "It turns out that the van was towed. Twenty years, over that. "
      + "Cleo and Lola now trust each other, so either can be the other's go-between."
}

test "a quarrel tells the grudge, and what it costs" {
  var player = Player.start(13, "␣×5")
  expect player.clock() == "1:40:30"
  expect player.panel("Quarrel: Catering")
    == `"Dex called me 'adequate' in print!" shouts Mick. Dex says that it was the other way round. `
      + "There's nobody here whom they both trust. "
      + "It takes you 5 minutes to get them back to their dressing rooms."
}

test "a show that's lost names who plays, and the meetings that would have worked, in order" {
  var player = Player.start(13)
  player.wait_for_show()
  expect player.panel("Showtime")
    == "On stage: Finn and Mick. "
      + "It's billed at the last moment as an intimate acoustic evening. "
      + "Your phone is already ringing. "
      + "These meetings, in this order, would have finished the job: "
      + "Kit and Finn, with Mick Mick and Wren, with Finn Finn and Dex, with Wren "
      + "Kit and Wren, with Mick Mick and Dex, with Finn Kit and Dex, with Mick"
}

test "a show that's won gives the time to spare, and the quarrels" {
  var player = Player.start(
    43,
    "hu l×5 kk l×4 plklpp.jjlllp.p...klplj l×5 pp .×7 ⏎ .k h×18 p h×8 phjhh .×7 ⏎ .k ⏎ "
      + "llljlp.p... ⏎ p .×79 p.k l×14 klp.p. ⏎ jh ⏎ h×15 ⏎",
  )
  expect player.clock() == "1:38:54"
  show = player.panel("Showtime: reunited")
  expect show.starts_with("On stage: Vic, Nico, Mick, Dex and Sid.")
  expect show.ends_with("You did it with 98 minutes to spare, and 1 quarrel.")
}

test "the evening outlasts a terminal that's too small, on which q quits without asking" {
  var player = Player.start(13, "kk")
  player.session.resize((70, 24))
  expect player.screen().trim()
    == "Make the terminal at least 79 columns by 24 rows, or press q to quit."
  player.session.resize((79, 24))
  expect player.clock() == "1:59:54"

  player.session.resize((70, 24))
  _ = player.screen()
  _ = player.press("q")
  expect player.session.has_quit()
}
