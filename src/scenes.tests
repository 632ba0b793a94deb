import ./band { Group }
import ./player { Player }

test "a peace tells what the feud was really about" {
  var player = Player.start(31, "j×6 ta4 kk l×6 klllkta4 j×4 ta4 ␣")
  expect player.clock() == "1:54:42"
  expect player.panel("Peace: Dock")
    == "Cleo and Lola freeze. Sid, whom they both trust, asks what really happened with the van. "
      + "It turns out that the van was towed. Twenty years, over that. "
      + "Cleo and Lola now trust each other, so either can be the other's go-between."
}

test "a quarrel tells the grudge, and what it costs" {
  var player = Player.start(13, "␣×5")
  expect player.clock() == "1:40:30"
  expect player.panel("Quarrel: Catering")
    == `"Dex called me 'adequate' in print!" shouts Mick. Dex says that it was the other way round. `
      + "There's nobody here whom they both trust. "
      + "It takes you 5 minutes to get them back to their dressing rooms."
}

test "a quarrel says whether it was for want of a go-between, or because of a second feud" {
  game = Game.new(1)
  for (a, b) in game.band.feuds() {
    for third in 0..5 {
      present = Group.of([a, b, third])
      :quarrel(one, other) = game.band.judge(present) else continue
      has_second_feud = third != a and third != b
      scene = quarrel(game, Quarrel { one, other, present, room: 0 })
      expect scene.paragraphs[1].contains("more than one feud") == has_second_feud
    }
  }
}

test "a quarrel stays on the screen, with the clock stopped, until Enter" {
  var player = Player.take_over(Game.new(1))
  player.wait_for_quarrel()
  screen = player.screen()
  expect screen.contains("nobody here whom they both trust") and screen.contains("! ! !")
  expect player.press("..hh") == screen
  expect player.press("\r").contains("quarrelled.")
}

test "at showtime, a manager who did nothing is shown what would have worked, and can try again" {
  seed = each(1, 2, 3)
  var player = Player.take_over(Game.new(seed), seed)
  player.wait_for_show()
  expect player.clock() == "0:00:00"
  expect player.screen().count(", with ") == player.app.game.band.feuds().size

  expect player.screen().count("/|\\") == player.app.game.band.largest_lineup().size

  var other = copy player
  _ = player.press("r")
  expect player.clock() == "2:00:00" and player.app.game == Game.new(seed)
  _ = other.press("b")
  expect other.clock() == "2:00:00" and other.app.seed != seed
}

test "a show that's lost names who plays, and the meetings that would have worked, in order" {
  var player = Player.start(13)
  player.wait_for_show()
  expect player.panel("Showtime")
    == "On stage: Finn and Mick. "
      + "It's billed at the last moment as an intimate acoustic evening. "
      + "Your phone is already ringing. "
      + "These meetings, in this order, would have finished the job: "
      + "Kit and Finn, with Mick Mick and Wren, with Finn Finn and Dex, with Wren "
      + "Kit and Wren, with Mick Mick and Dex, with Finn Kit and Dex, with Mick"
}

test "a show that's won gives the time to spare, and the quarrels" {
  var player = Player.start(
    43,
    "hu l×5 kk l×4 plklpp.jjlllp.p...klplj l×5 pp .×7 ⏎ .k h×18 p h×8 phjhh .×7 ⏎ .k ⏎ "
      + "llljlp.p... ⏎ p .×79 p.k l×14 klp.p. ⏎ jh ⏎ h×15 ⏎",
  )
  expect player.clock() == "1:38:54"
  show = player.panel("Showtime: reunited")
  expect show.starts_with("On stage: Vic, Nico, Mick, Dex and Sid.")
  expect show.ends_with("You did it with 98 minutes to spare, and 1 quarrel.")
}
