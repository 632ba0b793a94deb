import ./arena { room_height }
import ./backstage { DoorState }
import ./player {
  Player, after_peace_in_the_dock, after_two_feuds_are_revealed, before_a_busy_chat,
}
import ./view { watching_tick }

test "the player is offered only fair evenings, at the start and for another band" {
  var app = App.new(each(0..3))
  expect app.game == rehearsal.fair_game(app.seed)
  app.next_band()
  expect app.game == rehearsal.fair_game(app.seed)
}

// The rest test taking back.

const taken_back = "Taken back."
const nothing_to_take_back = "There's nothing you can take back."

test "z takes back one step, and no more" {
  var player = Player.start(13)
  expect player.take_back() == nothing_to_take_back
  _ = player.press("kk")
  expect player.take_back() == taken_back and player.clock() == "1:59:57"

  backstage = copy player.app.game.backstage
  expect backstage == Player.start(13, "k").app.game.backstage
  expect player.room_name(backstage.manager) == "Crossover"
  expect backstage.manager.y
    == backstage.arena.rooms[backstage.manager_room()].top + room_height - 1
  expect player.take_back() == nothing_to_take_back and player.clock() == "1:59:57"
}

test "a favour that's taken back can be spent on another room" {
  var player = Player.start(13, "kkkkta3z")
  expect player.clock() == "1:59:18" and player.starred().has("Finn")
  expect player.row("Finn").contains("Resting for 16m, then Dock")
  expect player.log() == ["Finn: \"My room, then Dock, then coffee.\""]
  _ = player.press("a2")
  expect player.log().last() == "Finn: \"Dock? All right, I'll wait there.\""
  expect player.clock() == "1:58:48" and not player.starred().has("Finn")
}

test "what a chat taught is forgotten when it's taken back, and can be learned again" {
  var player = Player.start(13, "kkkktt")
  expect player.row("Finn").contains("♥M")
  _ = player.press("z")
  expect player.row("Finn").contains("?M") and player.clock() == "1:59:18"
  _ = player.press("t")
  expect player.log().last() == "Finn: \"Mick is all right. We trust each other.\""
  expect player.clock() == "1:58:48" and player.log().size == 2
}

test "a quarrel can be taken back once Enter has closed it, and then isn't counted" {
  var player = Player.start(41, "u ␣×3")
  _ = player.press("ta4")
  quarrel = player.watch(2)
  expect quarrel.contains("Quarrel") and player.clock() == "1:39:30"
  expect player.press("z") == quarrel
  _ = player.press("\r")
  expect player.log().last() == "Kit and Finn quarrelled." and player.app.game.quarrels == 1

  _ = player.press("z")
  expect player.clock() == "1:45:00" and player.app.game.quarrels == 0
  expect player.room_name(player.musician("Kit").spot) == "Gallery"
  expect player.row("Kit").contains("?F") and player.log().last() == "Finn is on the move."
  expect player.watch() == quarrel
}

test "z brings back a chat's words that later news had pushed off the screen" {
  var player = before_a_busy_chat()
  _ = player.press("t")
  log = player.log()
  _ = player.watch()
  expect not player.press("\r").contains(log[0])
  _ = player.press("z")
  expect player.log() == log
}

test "z brings back the lines that revealed a feud, after later news has pushed them out" {
  var player = after_two_feuds_are_revealed()
  log = player.log()
  _ = player.watch()
  expect not player.press("\r").contains(log[1])
  _ = player.press("z")
  expect player.log() == log
}

fn Player.door(self) -> DoorState {
  backstage = @app.game.backstage
  backstage.doors[backstage.door_in_reach() else panic("there's a door in reach")]
}

test "z looks past a refusal, a cancelled list and another page" {
  var player = Player.start(13, "kkkktc")
  expect player.clock() == "1:59:15" and player.door() is :closed
  expect player.press("u").contains("The urn isn't within reach.")
  list = player.press("a")
  expect player.press("z") == list
  _ = player.press("\x1b")
  _ = player.press("n\rz")
  expect player.clock() == "1:59:18" and player.door() is :swinging
}

test "z takes back a whole run of Space, which then runs the same way again" {
  var player = Player.start(13, "kkkktca3 ␣×2")
  expect player.clock() == "1:50:48" and player.door() is :swinging
  _ = player.press("z")
  expect player.clock() == "1:52:00" and player.door() is :closed
  expect player.row("Finn").contains("Can't get to Press; will wait 2m")
  expect player.log().last() == "Mick is on the move."
  _ = player.watch()
  expect player.clock() == "1:50:48"
  expect player.log().last() == "Finn loses patience, and has a roadie clear the way."
}

test "z takes back a run of Space that's still going, or that something else stopped" {
  var player = Player.start(13, "k")
  _ = player.press(" ")
  player.sit(2s)
  expect player.app.is_watching and player.clock() < "1:59:00"
  _ = player.press(each("", " ", "n\r", "t", "a", "   "))
  expect player.take_back() == taken_back
  player.sit(1s)
  expect player.clock() == "1:59:57"
}

test "a Space that's stopped before the clock moves isn't an action, even if z stops it" {
  keys = each(" ", "  ")
  var player = Player.start(13, "kk"), idle = Player.start(13)
  _ = player.press(keys)
  _ = idle.press(keys)
  expect player.take_back() == taken_back and idle.take_back() == nothing_to_take_back
  player.sit(1s)
  idle.sit(1s)
  expect player.clock() == "1:59:57" and idle.clock() == "2:00:00"
}

test "z never undoes a peace, but does take back the action after one" {
  var player = after_peace_in_the_dock()
  game = copy player.app.game
  expect player.take_back() == nothing_to_take_back and player.app.game == game
  _ = player.press(".")
  expect player.take_back() == taken_back and player.app.game == game
}

test "z is refused after each of the peaces that win an evening" {
  var player = Player.take_over(Game.new(each(1, 2, 3))), peaces = 0
  for action in rehearsal.play(player.app.game).actions {
    player.app.act(action)
    :meeting(scene) = copy player.app.page else continue
    if not scene.is_happy {
      player.app.close_page()
      continue
    }

    game = copy player.app.game
    expect player.screen() == player.press("z")
    _ = player.press("\rz")
    expect player.app.game == game
    expect game.is_won() or player.bottom_line() == nothing_to_take_back
    peaces += 1
  }

  expect peaces == 6
}

test "z does nothing on another page" {
  var player = Player.start(13, "kk")
  page = player.press(each("n", "?", "q"))
  expect player.press("z") == page
  _ = player.press("\x1b")
  expect player.clock() == "1:59:54" and player.take_back() == taken_back
}

test "z does nothing at the show, and can't reach back from another try or another band" {
  var player = Player.take_over(Game.new(1))
  player.wait_for_show()
  show = player.screen()
  expect player.press("z") == show
  _ = player.press(each("r", "b"))
  expect player.take_back() == nothing_to_take_back and player.clock() == "2:00:00"
}

test "\"Taken back.\" stays for just as long as a refusal" {
  keys = each("n\r", "?\r", "qn", "a\x1b", "  ", ".", "u")
  var player = Player.start(13, "kkkkt.z"), refused = Player.start(13, "kkkktu")
  warning = refused.bottom_line()
  player.sit(1s)
  expect player.bottom_line() == taken_back
  _ = player.press(keys)
  _ = refused.press(keys)
  expect player.screen().contains(taken_back) == (keys is "n\r" | "?\r" | "qn")
  expect player.screen().replace(taken_back, warning) == refused.screen()
}

// Types the keys, lets a Space run for up to `ticks` and then stops it, and closes any meeting.
fn Player.play(edit self, keys: Str, ticks: Int) {
  _ = @press(keys)
  for _ in 0..ticks {
    if @app.is_watching { @sit(watching_tick) }
  }

  if @app.is_watching { _ = @press(" ") }
  if @app.page is :asking(_) { _ = @press("\x1b") }
  if @app.page is :meeting(_) { _ = @press("\r") }
}

// The twin never presses z. It's given each action only once that's too late to take back. It goes
// by the clock and the feuds alone to tell what's an action, and which can be taken back.
test "an evening with z plays just as one in which those actions were never taken" {
  set_time_limit(120s)
  moves = ["h", "j", "k", "l", "p", "c", "u", "t", "t", "a1", "a4", "a0", ".", "n\r", " ", " "]
  var undone = 0, quarrels = 0, favours = 0, peaces = 0
  for seed in 0..5 {
    var player = Player.take_over(Game.new(seed))
    var twin = Player.take_over(Game.new(seed))
    var rng = random.new(seed)
    var pending: (Text, Int)? = none
    while player.app.page is not :showtime {
      before = copy player.app.game
      if rng.below(4) == 0 {
        expected = if pending.take() is none { nothing_to_take_back } else { taken_back }
        expect player.take_back() == expected
        expect player.app.game == twin.app.game and player.app.log == twin.app.log
        expect player.screen().lines()[..23] == twin.screen().lines()[..23]
        expect player.app.game.band == before.band
        if expected == taken_back { undone += 1 }
        if player.app.game.quarrels < before.quarrels { quarrels += 1 }
        if player.app.game.owes_favour != before.owes_favour { favours += 1 }
        continue
      }

      (keys, ticks) = (Text(moves[rng.below(moves.size)]), rng.below(4) * 20)
      player.play(keys, ticks)
      if player.app.game.time_left == before.time_left { continue }
      if pending.take() is some((kept, kept_ticks)) { twin.play(kept, kept_ticks) }
      if player.app.game.band == before.band {
        pending = (keys, ticks)
      } else {
        twin.play(keys, ticks)
        peaces += 1
      }
    }
  }

  expect undone > 100 and quarrels > 0 and favours > 0 and peaces > 0
}
