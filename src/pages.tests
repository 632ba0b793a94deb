import ./player { Player, after_peace_with_two_go_betweens }

test "the help fits on the smallest screen, and takes no time to read" {
  var player = Player.take_over(Game.new(1))
  _ = player.read_help()
  expect player.press("..\r").contains("Catering") and player.app.game.time_left == 2h
}

test "the key line and the help tell of asking, and fit on the smallest screen" {
  var player = Player.start(13)
  keys = player.bottom_line()
  expect keys.contains(" a ask ") and keys.ends_with("q quit")
  help = player.read_help()
  expect help.contains("Ask one who owes a favour") and help.contains("They stay 15 minutes.")
}

test "the key line and the help tell of z, and leave out no other key" {
  var player = Player.start(13)
  expect player.bottom_line()
    == "←↑↓→ walk p/c door u urn t talk a ask space wait z undo n notes ? help q quit"
  _ = player.press(" ")
  expect player.bottom_line().ends_with("z take it back")

  help = player.read_help()
  for key in ["arrows", "t", "a", "u", "p", "c", "z", "n"] { expect help.contains("│ {key} ") }
  expect help.contains("Take back your last action, unless it made a peace.")
}

test "the notebook has only what's been learned" {
  var player = Player.take_over(Game.new(1))
  screen = player.press("n")
  expect screen.count("You haven't talked yet.") == 5 and screen.contains("6 feuds still to find")

  _ = player.press("\r")
  player.wait_for_quarrel()
  expect player.press("\rn").contains("You know of no go-between yet.")
}

test "the notebook gives habits, who's off coffee, and each known feud's go-betweens" {
  var player = after_peace_with_two_go_betweens()
  _ = player.press("n")
  habits = player.panel("Habits")
  expect habits.contains("Cleo Own room 6m, Dock 10m, Workshop 8m. Never touches coffee.")
  expect habits.contains("Kit Own room 15m, Stage 7m, coffee 5m. Off coffee for 4m.")
  expect player.panel("Feuds")
    == "Dex and Juno, over the hotel bill. Both trust Kit and Gil. 1 feud still to find out about."
}
