// Waits until a musician comes into the manager's room.
fn with_guest() -> (Game, Member) {
  var game = Game.new(1)
  while not game.musicians.any(each => each.room == game.backstage.manager_room()) {
    _ = game.act(:wait)
  }

  guest = game.musicians.find_where(each => each.room == game.backstage.manager_room())
    else panic("they came in")
  (game, guest)
}

test "where someone is going is told only once their habits are known" {
  (stranger, guest) = with_guest()
  expect tell(stranger, :deed(guest, :sets_off(:coffee))).ends_with(" is on the move.")
  expect status(stranger, stranger.musicians[guest]) == "Talk to them to learn their habits"

  var known = copy stranger
  _ = known.act(:talk)
  expect tell(known, :deed(guest, :sets_off(:coffee))).ends_with(" sets off for coffee.")
  expect status(known, known.musicians[guest]) == "Off to Workshop, then coffee"
}

test "what someone gives up on is told only once their habits are known" {
  (stranger, guest) = with_guest()
  event = Event.deed(guest, :gives_up(:haunt(:workshop)))
  expect tell(stranger, event).ends_with(" is tired of waiting, and gives up.")

  var known = copy stranger
  _ = known.act(:talk)
  expect tell(known, event).ends_with(" is tired of waiting, and gives up on Workshop.")
}

// Anyone can see a musician go for the urn, so that's the one deed that may speak of coffee.
test "nothing that a stranger does is told with the place that they want" (
  member: Member,
  deed: Deed,
  want: Want,
) {
  if deed is :spots_urn and want is :coffee { return }
  expect not tell(Game.new(1), :deed(member, deed)).contains(place(want))
}

test "a musician speaks well of a friend, and accuses an enemy" {
  game = Game.new(1)
  names = game.cast.names
  peace = game.band.peace_order()[0]
  expect tell(game, :chat(peace.one, :friend(peace.go_between)))
    == "{names[peace.one]}: \"{names[peace.go_between]} is all right. We trust each other.\""
  expect tell(game, :chat(peace.one, :enemy(peace.other)))
    .contains("{names[peace.other]} {game.cast.grudge(peace.one, peace.other).charge}")
}

test "whatever is said fits on one line" (seed: u32, member: Member, topic: Topic) {
  if topic == :enemy(member) { return }
  expect tell(Game.new(seed), :chat(member, topic)).char_count() <= 79
}

test minutes {
  0s      => "0m"
  6s      => "1m"
  1m      => "1m"
  1m + 6s => "2m"
}
