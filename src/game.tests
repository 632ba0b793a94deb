test "a step takes twice as long with the urn, and a refused action takes no time" {
  var game = Game.new(1)
  _ = game.act(:walk(:right))
  expect game.time_left == evening - 3s

  _ = game.act(:move_urn)
  _ = game.act(:walk(:left))
  expect game.time_left == evening - 12s

  before = copy game
  expect game.act(:close_door) fails :no_door
  expect game == before
}

test "the show starts after two hours" {
  var game = Game.new(1)
  while not game.is_over() { _ = game.act(:wait) }
  expect game.time_left == 0s
}

// Waits for the next meeting, and returns it with the game as it was just before.
fn Game.wait_for_meeting(edit self) -> (Event, Game)? {
  while not @is_over() {
    before = copy self
    if @act(:wait).last() is some(event) and event.is_meeting() { return (event, before) }
  }

  none
}

test "left alone, the band quarrels, which costs five minutes and sends the pair to their rooms" {
  var game = Game.new(1)
  some((:quarrel(quarrel), before)) = game.wait_for_meeting() else panic("they didn't quarrel")
  expect game.time_left == before.time_left - 3s - 5m and game.band == before.band
  expect game.notebook.bond(game.band, quarrel.one, quarrel.other) is :feud
  for member in [quarrel.one, quarrel.other] {
    expect game.musicians[member].room == game.backstage.arena.room_for(:dressing(member))
  }
}

// Plays at random. It mostly keeps going the same way, so as to get round the arena.
fn random_action(edit rng: random.Rng, edit heading: Direction) -> Action {
  if rng.below(5) == 0 { heading = Direction.all[rng.below(4)] }
  match rng.below(20) {
    0 | 1 => :prop_door
    2 | 3 => :close_door
    4 => :move_urn
    5 => :talk
    else => :walk(heading)
  }
}

fn check_nobody_is_with_an_enemy(game: Game) {
  for each in game.musicians {
    expect each.room == game.backstage.arena.room_at(each.spot)
    if game.backstage.arena.rooms[each.room].purpose is :dressing(owner) {
      expect owner == each.member
    }

    for other in game.musicians {
      expect each.room != other.room or game.band.trusts(each.member, other.member)
    }
  }
}

fn check_only_a_peace_ends_a_feud(before: Game, after: Game, events: [Event]) {
  ended = before.band.feuds().filter(feud => not after.band.feuds().has(feud))
  expect after.band.feuds().size == before.band.feuds().size - ended.size
  some(:peace(peace, room)) = events.last() else {
    expect ended.is_empty()
    return
  }

  expect ended == [(peace.one, peace.other)]
  expect [peace.one, peace.other, peace.go_between].all(
    member => after.musicians[member].room == room
  )
  expect before.band.trusts(peace.go_between, peace.one)
    and before.band.trusts(peace.go_between, peace.other)
}

// Each musician has stayed put, taken one step that's allowed, or stormed off.
fn check_steps(before: Game, after: Game, events: [Event]) {
  plan = after.backstage.arena
  for member, now in after.musicians {
    was = before.musicians[member]
    if now.spot == was.spot { continue }
    if events.last() is some(:quarrel(quarrel)) and quarrel.present.has[member] { continue }
    step = Direction.all
        .filter_map(way => plan.step(was.spot, way))
        .first_where(each => each.to == now.spot)
      else panic("they jumped")
    door = step.door else continue
    expect after.backstage.doors[door] is not :closed

    // Those who move later were still where they had been.
    is_enemy_there = before.musicians.any(other => {
      room = if other.member < member { after.musicians[other.member].room } else { other.room }
      room == step.room and not before.band.trusts(member, other.member)
    })

    expect not (is_enemy_there and after.backstage.doors[door] is :propped)
  }
}

test "the rules hold all evening, whatever the manager does" (seed: u32) {
  var game = Game.new(seed), rng = random.new(seed), heading = Direction.left
  while not game.is_over() {
    before = copy game
    events = game.act(random_action(edit rng, edit heading)) catch _ {
      expect game == before
      continue
    }

    expect 0s <= game.time_left < before.time_left
    check_nobody_is_with_an_enemy(game)
    check_only_a_peace_ends_a_feud(before, game, events)

    // The others take several steps during a chat.
    if events.first() is not some(:chat(_, _)) { check_steps(before, game, events) }
  }
}

test "a musician who's shut in has the door opened after eight minutes" {
  var game = Game.new(1)
  for door in 0..game.backstage.doors.size { game.backstage.set_door(door, :closed) }
  first = copy game.musicians.min_by(each => each.stay_left) else panic("there's a band")
  var events = List<Event>()
  while not events.any(event => event is :deed(_, :calls_roadie(_))) { events = game.act(:wait) }

  expect evening - game.time_left == first.stay_left + 8m - pace
  for _ in 0..1m / tick { _ = game.act(:wait) }
  expect game.musicians[first.member].room != first.room
}

test "a chat takes half a minute, teaches the manager something, and holds the musician" {
  var game = Game.new(1)
  expect game.act(:talk) fails :nobody_here
  while not game.musicians.any(each => each.room == game.backstage.manager_room()) {
    _ = game.act(:wait)
  }

  before = copy game
  guest = before.musicians.first_where(each => each.room == before.backstage.manager_room())
    else panic("they came in")
  expect game.act(:talk).first() == :chat(guest.member, :habits)
  expect game.time_left == before.time_left - 30s and game.notebook.knows_habits(guest.member)
  expect game.musicians[guest.member] == guest and game.musicians != before.musicians
}
