// These test asking, promises and favours, by the keys and the screen.
import ./arena { arena_height }
import ./game { Game }
import ./player { Player, after_peace_in_the_dock, after_peace_with_two_go_betweens }
import ./view { watching_tick }

test "everyone starts with a star" {
  var player = Player.start(13)
  expect player.roster().all(row => row.count("★") == 1)
}

const rooms_of_13 = "1 Lounge  2 Dock  3 Press  4 Workshop  5 Catering  6 Wardrobe  7 Stage"

test "asking needs a chat first, and the list ignores other keys and takes no time" {
  var player = Player.start(13)
  expect player.press("a").contains("There's nobody in this room to talk to.")
  expect player.press("kkkka").contains("Talk to Finn before you ask a favour.")
  before = player.press("t")
  list = player.press("a")
  expect player.log() == ["Call in a favour, and ask Finn to wait in:", rooms_of_13]
  expect player.press("08j qn?t.\r") == list
  player.sit(1s)
  expect player.press(each("\x1b", "a")) == before
  player.sit(1s)
  expect player.clock() == "1:59:18" and player.starred().size == 5
}

test "the list stops the clock if Space was running, and so does a refusal" {
  var player = Player.start(13, each("kkkk", "kkkkt"))
  _ = player.press(" ")
  player.sit(watching_tick * 2)
  stopped_at = player.clock()
  expect player.app.is_watching and player.press("a").contains(" favour")
  player.sit(1s)
  _ = player.press("\x1b")
  player.sit(1s)
  expect player.clock() == stopped_at
}

test "the list has the seven rooms in the order that their names are read on the map" (seed: u32) {
  var player = Player.take_over(Game.new(seed))
  map = player.screen().lines()[1..][..arena_height].join("\n")
  places = player.app.game.backstage.arena.haunts().filter_map(haunt => map.find_bytes(haunt.title))
  expect Set.of(places).size == 7 and places.is_sorted()
}

test "of two musicians on one tile, t takes them in turn, and a goes to the last one talked to" {
  var player = Player.start(2940, "kkkhkc.jj h×16 k h×6 klta2hj l×4 kta2jj l×9 k l×6 kkt jjj h×5")
  expect player.clock() == "1:54:03" and player.screen().contains("WV@")
  expect player.press("a").contains("Let Wren go")
  _ = player.press("\x1b")
  _ = player.press("t")
  expect player.log().last() is some(words) and words.starts_with("Vic: ")
  expect player.press("a").contains("Let Vic go")
  _ = player.press("0")
  expect player.log().last() == "Vic: \"About time.\"" and player.clock() == "1:53:03"
  for keys in ["t", "zt"] {
    _ = player.press(keys)
    expect player.log().has("Wren: \"Rita yawned all through my solo.\"")
    expect player.clock() == "1:52:33"
  }
}

test "a promise spends the favour and teaches nothing, and letting them go doesn't bring it back" {
  var player = Player.start(13, "kkkkta3")
  expect player.clock() == "1:58:48"
  expect player.log().last() == "Finn: \"Press? All right, I'll wait there.\""
  expect not player.starred().has("Finn") and player.row("Finn").contains("?M ?K ?D ?W")
  expect player.row("Finn").contains("Off to Press, as promised")

  list = player.press("a")
  expect player.log()[1..] == ["0 Let Finn go"] and player.press("1234567") == list
  _ = player.press("0")
  expect player.log().last() == "Finn: \"About time.\"" and player.clock() == "1:58:18"
  expect player.row("Finn").contains("Off to Dock, then coffee")
  expect player.press("a").contains("Finn owes you no favour.")
}

test "someone who has promised waits behind a closed door until a roadie comes" {
  var player = Player.start(13, "kkkktca3 ␣")
  expect player.row("Finn").contains("Can't get to Press; will wait")
  _ = player.watch()
  expect player.clock() == "1:50:48"
  expect player.log().last() == "Finn loses patience, and has a roadie clear the way."
  _ = player.watch(2)
  expect player.clock() == "1:49:48" and player.log().last() == "Finn gets to Press, as promised."
  expect player.row("Finn").contains("At Press for 15m, as promised")
}

test "someone who can see an enemy in the room that they promised gives up on it" {
  var player = Player.start(31, "j×6 ta6 kk l×6 jp llljta6 ␣")
  expect player.clock() == "1:56:42"
  expect player.log().last() == "Cleo sees Lola, and won't go that way."
  _ = player.watch(4)
  expect player.clock() == "1:48:48"
  expect player.log().last() == "Cleo is tired of waiting, and gives up on Workshop."
  expect player.row("Cleo").contains("Off to coffee") and not player.starred().has("Cleo")
}

test "someone who promises to wait beside the urn ends their break, and isn't said to arrive" {
  var player = Player.start(41, "u ␣×3")
  expect player.press("t").contains("Following the urn")
  _ = player.press("a4")
  expect player.clock() == "1:46:00"
  expect player.row("Cleo").contains("At Catering for 15m, as promised")
  expect player.watch(2).contains("Quarrel")
  _ = player.press("\r")
  expect player.log().last() == "Kit and Finn quarrelled."
  _ = player.watch(2)
  expect player.clock() == "1:26:00"
  expect player.log().last() == "Cleo spots the urn, and has to have a coffee."
  expect not player.app.log.lines.has("Cleo sets off for Lounge.")
  expect not player.app.log.lines.any(line => line.contains("gets to"))
}

test "the README's example runs as it's shown" {
  var player = Player.start(31)
  steps = [
    ("jjjjjj", "@", "1:59:42"),
    ("t", `Lola: "My room, then Stage, then coffee."`, "1:59:12"),
    ("a4", `Lola: "Dock? All right, I'll wait there."`, "1:58:42"),
    ("kkllllllklllk", "@", "1:58:03"),
    ("ta4", `Sid: "Dock? All right, I'll wait there."`, "1:57:03"),
    ("jjjj", "@", "1:56:51"),
    ("ta4", "Sid gets to Dock, as promised.", "1:55:51"),
    ("␣", "Peace: Dock", "1:54:42"),
    ("⏎", "5 feuds left", "1:54:42"),
  ]

  for (keys, shown, time) in steps {
    expect player.follow(keys).contains(shown) and player.clock() == time
  }
}

test "three favours make a peace, which ends no promise and earns one favour back" {
  var player = after_peace_in_the_dock()
  expect player.log().last_items(2)
    == ["Cleo gets to Dock, as promised.", "Cleo and Lola made peace, thanks to Sid."]
  expect player.starred() == Set.of<Text>(["Pearl", "Wren", "Sid"])
  expect player.row("Cleo").contains("At Dock for 15m, as promised")
  expect player.row(each("Lola", "Sid")).contains("At Dock for 14m, as promised")
}

test "if the one who's thanked for a peace owes a favour already, another go-between owes it" {
  var player = after_peace_with_two_go_betweens()
  expect player.clock() == "1:39:00"
  expect player.log().last_items(2) == [
    "Cleo and Kit made peace, thanks to Dex.",
    "Cleo and Gil made peace, thanks to Dex. Kit owes you a favour.",
  ]
  starred = player.starred()
  expect starred.has("Dex") and starred.has("Kit") and not starred.has("Cleo")
}

test "a second favour sends someone with a promise elsewhere" {
  var player = after_peace_in_the_dock()
  _ = player.press("kklllklkklllllla")
  [heading, rooms, "0 Let Sid go"] = player.log() else panic("the list doesn't have both")
  expect heading.contains("Sid") and rooms.starts_with("1 ") and rooms.contains("  7 ")
  _ = player.press("3")
  expect player.log().last() == "Sid: \"Stage? All right, I'll wait there.\""
  expect player.clock() == "1:53:27" and not player.starred().has("Sid")
  _ = player.watch()
  expect player.clock() == "1:52:54" and player.log().last() == "Sid gets to Stage, as promised."
  expect player.row("Sid").contains("At Stage for 15m, as promised")
}

test "a quarrel ends the promises of just those whom it sends home" {
  var player = after_peace_in_the_dock()
  expect player.watch(2).contains("Quarrel: Dock") and player.clock() == "1:46:12"
  _ = player.press("\r")
  for name in ["Cleo", "Wren", "Sid"] {
    who = player.musician(name)
    expect player.app.game.backstage.arena.rooms[who.room].purpose == :dressing(who.member)
    expect who.promise is none
  }

  expect player.row("Lola").contains("At Dock for 10m, as promised")
  expect player.starred() == Set.of<Text>(["Pearl", "Wren", "Sid"])
}
