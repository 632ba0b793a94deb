test "a step takes twice as long with the urn, and a refused action takes no time" {
  var game = Game.new(1)
  game.act(:walk(:right))
  expect game.time_left == evening - 3s

  game.act(:move_urn)
  game.act(:walk(:left))
  expect game.time_left == evening - 12s

  before = copy game
  expect game.act(:close_door) fails :no_door
  expect game == before
}

test "the show starts after two hours" {
  var game = Game.new(1)
  while not game.is_over() { game.act(:wait) }
  expect game.time_left == 0s
}
