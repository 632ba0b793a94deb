import ./game { evening }

test "a fair evening is won by replaying the stand-in's actions, with six peaces" {
  start = fair_game(each(0..8))
  expect start.time_left == evening and start.band.feuds().size == 6

  var game = copy start, peaces = 0
  for action in play(start).actions {
    peaces += game.act(action).count(event => event is :peace(_))
  }

  expect peaces == 6 and game.is_won() and game.time_left >= 45m
}

test "an evening isn't fair if the stand-in loses it, or if it's won by doing nothing" {
  expect not play(Game.new(316)).end.is_won() and not is_fair(Game.new(316))
  expect wins_itself(Game.new(544)) and not is_fair(Game.new(544))
}

test "an evening is fair only if the stand-in has 45 minutes to spare" {
  (tight, enough) = (Game.new(259), Game.new(1964))
  expect play(tight).end.is_won() and play(tight).end.time_left == 45m - 12s and not is_fair(tight)
  expect play(enough).end.time_left == 45m + 18s and is_fair(enough)
}

test "a seed always gives the same evening" { expect fair_game(7) == fair_game(7) }
