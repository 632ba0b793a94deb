import ./app { App }
import ./band { Member }
import ./game { Action }
import ./player { Player, RandomPlay, after_two_feuds_are_revealed, before_a_busy_chat }

// These test what the log tells.

test "someone who can't get to the urn for an enemy is seen to avoid them, once" {
  var player = Player.start(57, "hhp ␣×5")
  expect player.clock() == "1:50:48"
  expect player.log().last_items(2)
    == ["Vic spots the urn, and has to have a coffee.", "Vic sees Pearl, and won't go that way."]
  expect player.row("Vic").contains("×P") and player.row("Pearl").contains("×V")

  // Pearl can see Vic too, but he isn't in her way.
  told = copy player.app.log.lines
  _ = player.watch()
  expect player.clock() == "1:47:06"
  expect player.app.log.lines == told + ["Pearl is on the move."]
}

test "someone who sets off the long way round an enemy is seen to avoid them, once" {
  var player = Player.start(32, "uhhkkhu ␣×4")
  expect player.clock() == "1:47:12"
  expect player.log().last_items(2)
    == ["Kit is on the move.", "Kit sees Pearl, and won't go that way."]

  // He has taken the first of his 15 steps.
  expect player.musician("Kit").route.map(steps => Int(steps.size)) == 14

  _ = player.watch()
  expect player.clock() == "1:46:00" and player.log().last() == "Effie is on the move."
}

test "someone whom enemies keep turning back gives up in the eightieth turn" {
  var player = Player.start(1869, "hhkkkhkk h×6 p .×213 ⏎ .×184 ⏎ .×168 t a 4")
  expect player.clock() == "1:20:00" and player.row("Finn").contains("Off to Press, as promised")
  told = player.app.log.lines.size
  _ = player.follow(".×127")
  expect not player.app.log.lines[told..].any(line => line.contains("gives up"))
  _ = player.press(".")
  expect player.clock() == "1:13:36"
  expect player.log().last_items(2)
    == ["Effie sees Juno, and won't go that way.", "Effie is tired of waiting, and gives up."]
}

test "a wait that begins on giving up lasts a full 8 minutes after that turn" {
  var player = Player.start(992, "␣×5 ⏎ ␣×5")
  gives_up = "Mick is tired of waiting, and gives up."
  expect player.clock() == "1:27:42" and player.log().has(gives_up)
  expect player.musician("Mick").route is none

  told = player.app.log.lines.size
  _ = player.watch(4)
  expect player.clock() == "1:19:42" and player.log().has(gives_up)
  expect player.app.log.lines[told..].count(line => line == gives_up) == 1
  _ = player.press("z")
  expect not player.app.log.lines[told..].has(gives_up)
}

test "the urn tempts a musician again four minutes after their coffee break, and no sooner" {
  var player = Player.start(35)
  for time in ["1:54:00", "1:53:00", "1:50:00", "1:48:30", "1:48:00", "1:44:30"] {
    _ = player.watch()
    expect player.clock() == time
  }

  expect player.log().last() == "Finn spots the urn, and has to have a coffee."
}

test "someone whom the urn tempts as their stay ends isn't said to set off for anything else" {
  var player = Player.start(36, "hh k×4 t a 6 ␣×8")
  expect player.clock() == "1:43:00"
  expect player.log().last_items(2)
    == ["Gil sees Baz, and won't go that way.", "Ada spots the urn, and has to have a coffee."]
}

test "a stranger whose next habit is in the same room is said to stay put" {
  var player = Player.start(35, "␣×4")
  expect player.clock() == "1:48:30"
  expect player.log().last_items(2) == ["Effie is on the move.", "Finn is staying put."]
}

test "someone whose habits are known is said to stay put too" {
  var player = Player.start(123, ".×176 ⏎ kklklllklta7a0 .×135")
  expect player.clock() == "1:37:30"
  expect player.row("Effie").contains("At Catering for 10m, then their room")
  expect player.log().last() == "Effie is staying put."
}

// These test which lines it keeps, when they don't all fit.

test "a chat's words stay on the smallest screen, with the newest of the news that followed" {
  var player = before_a_busy_chat()
  _ = player.press("t")
  expect player.clock() == "1:48:36"
  expect player.log() == [
    "Kit: \"Did I ever tell you about the first tour? Well, I'll tell you again.\"",
    "Effie is on the move.",
    "Zed sees Effie, and won't go that way.",
    "Effie sees Cleo, and won't go that way.",
  ]
}

test "a promise's words stay on the smallest screen, however much news follows in its chat" {
  var player = before_a_busy_chat()
  told = player.app.log.lines.size
  _ = player.press("a1")
  expect player.app.log.lines.size - told > 4
  expect player.log()[0].ends_with("? All right, I'll wait there.\"")
  expect player.log()[1..] == player.app.log.lines.last_items(3)
}

// Has a chat on a screen with `room` lines of log, and returns whether its news overflowed them.
fn Player.check_chat(edit self, words: Text, room: Size) -> Bool {
  @session.resize((79, 20 + room))
  said_at = @app.log.lines.size - if @app.log.lines.last() == words { 1 } else { 0 }
  var screen = @press("t")
  if @app.page is :meeting(_) { screen = @press("\r") }
  expect screen.contains(words)
  if @app.game.is_over() {
    expect screen.count(", with ") >= @app.game.band.feuds().size
    return false
  }

  // The rest of the room goes to the newest news. Reading the notes or waiting changes none of it.
  log = copy @app.log.lines
  is_crowded = log.size - said_at > room
  expected = if is_crowded { [words] + log.last_items(room - 1) } else { log.last_items(room) }
  while @app.log.lines == log and @app.page is :arena {
    _ = @press("n\r")
    expect @log() == expected
    if not is_crowded { return false }
    _ = @press(".")
  }

  @app.close_page()
  if @app.page is :arena { expect @log() == @app.log.lines.last_items(room) }
  is_crowded
}

// It plays at random, and tries each chat that would be busy or end the evening. A meeting cuts
// many short, so it tries only some of the quiet ones among those.
test "whatever happens during a chat, its words can be read until there's more news" {
  set_time_limit(120s)
  var crowded = 0, cut_short = 0, at_showtime = 0
  for seed in 0..60 {
    var player = Player.take_over(Game.new(seed)), play = RandomPlay(seed)
    while player.app.page is not :showtime {
      var ahead = copy player.app.game
      events: List<Event> = ahead.act(:talk) catch _ { [] }
      is_cut_short = events.any(event => event.is_meeting())
      if events.size > 3 or ahead.is_over() or (is_cut_short and seed < 5) {
        for room in 4..=5 {
          var trial = copy player
          if trial.check_chat(story.tell(ahead, events[0]), room) { crowded += 1 }
        }

        if is_cut_short { cut_short += 1 } else if ahead.is_over() { at_showtime += 1 }
      }

      player.app.act(play.next_action())
      player.app.close_page()
    }
  }

  expect crowded > 5 and cut_short > 5 and at_showtime > 5
}

test "the lines that reveal a feud stay in the log, though newer ones don't fit" {
  var player = after_two_feuds_are_revealed()
  expect player.clock() == "1:46:18"
  expect player.log() == [
    "Cleo: \"My room, then Workshop, then coffee.\"",
    "Gil sees Cleo, and won't go that way.",
    "Kit sees Cleo, and won't go that way.",
    "Mick sees Tam, and won't go that way.",
  ]
}

// The two whose feud this event tells of, with the first in the roster first.
fn feud_in(event: Event) -> (Member, Member)? {
  match event {
    :deed(a, :avoids(b)) | :chat(a, :enemy(b)) => (min(a, b), max(a, b))
    else => none
  }
}

// A plain model of the log after an action with these events, on a screen with this many rows for
// it.
fn lines_to_show(before: App, events: [Event], now: Game, rows: Size) -> List<Text> {
  var lines = copy before.log.lines, ranks = List.filled(before.log.lines.size, 0)
  for at, event in events {
    line = story.tell(now, event)
    if lines.last() != line {
      lines.push(line)
      ranks.push(0)
    }

    is_revealing = feud_in(event) is some((a, b))
      and before.game.notebook.bond(now.band, a, b) is :unknown
      and events[..at].all(earlier => feud_in(earlier) != feud_in(event))
    if is_revealing { ranks[lines.size - 1] = 1 }
    if event is :chat(_, _) { ranks[lines.size - 1] = 2 }
  }

  by_rank = List.filled_by(lines.size, at => at).sorted_by(at => (ranks[at], at))
  by_rank.last_items(rows).sorted().map(at => copy lines[at])
}

// Few actions bring more than four lines, so this tries smaller logs too.
test "whatever an action brings, the log keeps a chat's words, then new feuds, then the newest" {
  var rescues = 0
  for seed in 0..60 {
    var app = App.of(seed, Game.new(seed)), play = RandomPlay(seed)
    while app.game.time_left > 1h {
      action = play.next_action()
      for tried in [Action.talk, action] {
        var after = copy app, ahead = copy app.game
        events = ahead.act(tried) catch _ { continue }
        after.act(tried)
        after.close_page()
        is_quiet = after.log.lines.size == app.log.lines.size and tried is not :talk
        for rows in 0..=5 {
          expected = if is_quiet {
            app.log.latest_lines(rows)
          } else {
            lines_to_show(app, events, ahead, rows)
          }

          expect after.log.latest_lines(rows) == expected
          if not is_quiet
              and rows > 1
              and expected.last_items(rows - 1) != after.log.lines.last_items(rows - 1) {
            rescues += 1
          }
        }
      }

      app.act(action)
      app.close_page()
    }
  }

  expect rescues > 10
}

// These test which words are repeated at the show.

test "a promise that's made as the evening ends is shown under the stage" {
  var player = Player.start(8)
  player.chat_until_nearly_showtime()
  expect player.press("a1").contains("All right, I'll wait there.") and player.app.page is :showtime
}

test "words that were said before the last action aren't repeated at showtime" {
  var player = Player.take_over(Game.new(8))
  player.chat_until_nearly_showtime()
  player.wait_for_show()
  words = copy player.app.log.lines.last() else panic("there was a chat")
  expect words.contains("first tour") and not player.screen().contains(words)
}
