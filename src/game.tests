import ./backstage { DoorState }
import ./rehearsal
import ./story

test "a step takes twice as long with the urn, and a refused action takes no time" {
  var game = Game.new(1)
  _ = game.act(:walk(:right))
  expect game.time_left == evening - 3s

  _ = game.act(:move_urn)
  _ = game.act(:walk(:left))
  expect game.time_left == evening - 12s

  before = copy game
  expect game.act(:close_door) fails :no_door
  expect game == before
}

test "the show starts after two hours" {
  var game = Game.new(1)
  while not game.is_over() { _ = game.act(:wait) }
  expect game.time_left == 0s
}

// Waits for the next meeting, and returns it with the game as it was just before.
fn Game.wait_for_meeting(edit self) -> (Event, Game)? {
  while not @is_over() {
    before = copy self
    if @act(:wait).last() is some(event) and event.is_meeting() { return (event, before) }
  }

  none
}

test "left alone, the band quarrels, which costs five minutes and sends the pair to their rooms" {
  var game = Game.new(1)
  some((:quarrel(quarrel), before)) = game.wait_for_meeting() else panic("they didn't quarrel")
  expect game.time_left == before.time_left - 3s - 5m and game.band == before.band
  expect game.notebook.bond(game.band, quarrel.one, quarrel.other) is :feud
  for member in [quarrel.one, quarrel.other] {
    expect game.musicians[member].room == game.backstage.arena.room_for(:dressing(member))
  }
}

// Plays at random. It mostly keeps going the same way, so as to get round the arena.
fn random_action(edit rng: random.Rng, edit heading: Direction) -> Action {
  if rng.below(5) == 0 { heading = Direction.all[rng.below(4)] }
  match rng.below(20) {
    0 | 1 => :prop_door
    2 | 3 => :close_door
    4 => :move_urn
    5 => :talk
    else => :walk(heading)
  }
}

fn check_nobody_is_with_an_enemy(game: Game) {
  for each in game.musicians {
    expect each.room == game.backstage.arena.room_at(each.spot)
    if game.backstage.arena.rooms[each.room].purpose is :dressing(owner) {
      expect owner == each.member
    }

    for other in game.musicians {
      expect each.room != other.room or game.band.trusts(each.member, other.member)
    }
  }
}

fn check_only_a_peace_ends_a_feud(before: Game, after: Game, events: [Event]) {
  ended = before.band.feuds().filter(feud => not after.band.feuds().has(feud))
  expect after.band.feuds().size == before.band.feuds().size - ended.size
  some(:peace(peace, room)) = events.last() else {
    expect ended.is_empty()
    return
  }

  expect ended == [(peace.one, peace.other)]
  expect [peace.one, peace.other, peace.go_between].all(
    member => after.musicians[member].room == room
  )
  expect before.band.trusts(peace.go_between, peace.one)
    and before.band.trusts(peace.go_between, peace.other)
}

// One tick of the clock, in which each musician can take one step.
data Tick { before: Game, after: Game, events: List<Event> }

// The room that a member got to, before any quarrel was broken up.
fn Tick.room_reached(self, member: Member) -> RoomId {
  if @events.last() is some(:quarrel(quarrel)) and quarrel.present.has[member] {
    return quarrel.room
  }

  @after.musicians[member].room
}

// Whether `member` came into a room with `other` in it. Those who move later hadn't moved yet.
fn Tick.walked_in_on(self, member: Member, other: Member) -> Bool {
  room = if other < member { @room_reached(other) } else { @before.musicians[other].room }
  room == @room_reached(member) and room != @before.musicians[member].room
}

fn Tick.was_sent_home(self, member: Member) -> Bool {
  some(:quarrel(quarrel)) = @events.last() else return false
  quarrel.present.has[member]
    and @before.musicians.any(
      other => quarrel.present.has[other.member] and not @before.band.trusts(member, other.member)
    )
}

// Each musician has stayed put or taken one step that's allowed, and may then have been sent home.
fn Tick.check_steps(self) {
  (plan, doors) = (@after.backstage.arena, @after.backstage.doors)
  for member, now in @after.musicians {
    was = @before.musicians[member]
    steps = Direction.all.filter_map(way => plan.step(was.spot, way))
    taken = if @was_sent_home(member) {
      expect now.spot == plan.rooms[plan.room_for(:dressing(member))].seat(member)
      expect now.turn == 0 and now.stay_left == now.routine[0].stay
      if was.room == @room_reached(member) { continue }
      steps.first_where(step => step.room == @room_reached(member))
    } else {
      if now.spot == was.spot { continue }
      steps.first_where(step => step.to == now.spot)
    }

    door = (taken else panic("they jumped")).door else continue
    expect doors[door] is not :closed
    is_enemy_there = @before.musicians.any(
      other => @walked_in_on(member, other.member) and not @before.band.trusts(member, other.member)
    )

    expect not (is_enemy_there and doors[door] is :propped)
  }
}

// The manager learns how two people get on by seeing them together, or one avoid the other.
fn Tick.check_notebook(self) {
  band = @after.band
  for a in 0..band_size {
    for b in 0..a {
      is_avoided = @events.has(:deed(a, :avoids(b))) or @events.has(:deed(b, :avoids(a)))
      if is_avoided { expect not @before.band.trusts(a, b) }
      is_known = @before.notebook.bond(band, a, b) is not :unknown
        or is_avoided
        or @walked_in_on(a, b)
        or @walked_in_on(b, a)
      expect (@after.notebook.bond(band, a, b) is not :unknown) == is_known
    }
  }
}

// If someone is left without a route, and would have walked on but for their enemies, then the
// manager knows of their feud with someone whom they can see.
fn Tick.check_waits_are_explained(self) {
  // A roadie changes the doors partway through a tick, so it isn't clear who saw what.
  if @events.any(event => event is :deed(_, :calls_roadie(_))) { return }
  backstage = @after.backstage
  for member, now in @after.musicians {
    var alone = copy @before.musicians[member]
    if now.route is not none or now == alone { continue }
    _ = alone.act(backstage, [])
    if alone.spot == now.spot { continue }
    expect any other in 0..band_size {
      room = if other < member { @room_reached(other) } else { @before.musicians[other].room }
      backstage.is_in_sight(now.room, room)
        and @after.notebook.bond(@before.band, member, other) is :feud
    }
  }
}

fn Tick.check(self) {
  check_nobody_is_with_an_enemy(@after)
  check_only_a_peace_ends_a_feud(@before, @after, @events)
  @check_steps()
  @check_notebook()
  @check_waits_are_explained()
}

// The others take several steps during a chat, so this plays it again a tick at a time.
fn check_chat(before: Game, after: Game, member: Member, events: [Event]) {
  var game = copy before
  var replayed: List<Event> = [:chat(member, game.notebook.chat_with(game.band, member))]
  while before.time_left - game.time_left < 30s and not game.is_over() {
    was = copy game
    news = game.pass(tick, held: member)
    Tick { before: was, after: game, events: news }.check()
    replayed.extend(news)
    if news.any(event => event.is_meeting()) { break }
    expect game.musicians[member] == before.musicians[member]
  }

  expect game == after and replayed == events
}

// Acts, and checks every rule on what happened.
fn Game.act_and_check(edit self, action: Action) {
  before = copy self
  events = @act(action) catch _ {
    expect self == before
    return
  }

  expect 0s <= @time_left < before.time_left
  if events.first() is some(:chat(member, _)) {
    check_chat(before, self, member, events)
  } else {
    Tick { before, after: self, events }.check()
  }

  quarrels = events.count(event => event is :quarrel(_))
  expect @quarrels == before.quarrels + quarrels
  expect @is_over() == (@time_left == 0s or @band.feuds().is_empty())

  // A meeting cuts an action short.
  took = before.time_left - @time_left - 5m * quarrels
  full = match action {
    :talk => 30s
    :walk(_) if @backstage.urn is :carried => 6s
    else => 3s
  }

  expect took <= full and (took == full or @is_over() or events.any(event => event.is_meeting()))
}

test "the rules hold all evening, whatever the manager does" (seed: u32) {
  var game = Game.new(seed), rng = random.new(seed), heading = Direction.left
  while not game.is_over() { game.act_and_check(random_action(edit rng, edit heading)) }
}

test "the rules hold all evening for a manager who chats whenever anyone is there" (seed: u32) {
  var game = Game.new(seed), rng = random.new(seed), heading = Direction.left
  while not game.is_over() {
    has_company = game.musicians.any(each => each.room == game.backstage.manager_room())
    game.act_and_check(if has_company { :talk } else { random_action(edit rng, edit heading) })
  }
}

// Random play seldom makes a peace.
test "the rules hold all evening for a manager who wins" {
  var game = Game.new(each(0..4))
  for action in rehearsal.play(game).actions { game.act_and_check(action) }
  expect game.is_won()
}

test "seeing one musician avoid another reveals their feud" {
  var game = Game.new(1)
  for door in 0..game.backstage.doors.size { game.backstage.set_door(door, :propped) }
  loop {
    before = copy game
    for event in game.act(:wait) {
      :deed(member, :avoids(enemy)) = event else continue
      expect before.notebook.bond(game.band, member, enemy) is :unknown
      expect game.notebook.bond(game.band, member, enemy) is :feud
      return
    }
  }
}

test "a musician who's shut in has the door opened after eight minutes" {
  var game = Game.new(1)
  for door in 0..game.backstage.doors.size { game.backstage.set_door(door, :closed) }
  first = copy game.musicians.min_by(each => each.stay_left) else panic("there's a band")
  var events = List<Event>()
  while not events.any(event => event is :deed(_, :calls_roadie(_))) { events = game.act(:wait) }

  expect evening - game.time_left == first.stay_left + 8m - pace
  for _ in 0..1m / tick { _ = game.act(:wait) }
  expect game.musicians[first.member].room != first.room
}

test "someone who gives up, and wants the room that they're in, isn't said to be cut off from it" {
  var game = Game.new(11)
  for door in 0..game.backstage.doors.size { game.backstage.set_door(door, :propped) }
  for member in 0..band_size { _ = game.notebook.chat_with(game.band, member) }
  loop {
    for event in game.act(:wait) {
      :deed(member, :gives_up(_)) = event else continue
      who = game.musicians[member]
      if who.room != who.wanted_room(game.backstage) { continue }
      expect not story.status(game, who).starts_with("Can't get to")
      return
    }
  }
}

test "a chat takes half a minute, teaches the manager something, and holds the musician" {
  var game = Game.new(1)
  expect game.act(:talk) fails :nobody_here
  while not game.musicians.any(each => each.room == game.backstage.manager_room()) {
    _ = game.act(:wait)
  }

  before = copy game
  guest = before.musicians.first_where(each => each.room == before.backstage.manager_room())
    else panic("they came in")
  expect game.act(:talk).first() == :chat(guest.member, :habits)
  expect game.time_left == before.time_left - 30s and game.notebook.knows_habits(guest.member)
  expect game.musicians[guest.member] == guest and game.musicians != before.musicians
}

test "a musician who's chatting when their enemy walks in hasn't forgiven them yet" {
  var game = Game.new(3), cases = 0
  for action in rehearsal.play(game).actions {
    var trial = copy game
    _ = game.act(action)
    for member in 0..band_size { _ = trial.notebook.chat_with(trial.band, member) }
    [:chat(member, topic), .., :peace(peace, _)] =
      (trial.act(:talk) catch _ { continue }) else continue
    if member != peace.one and member != peace.other { continue }
    enemy = if member == peace.one { peace.other } else { peace.one }
    line = story.tell(trial, :chat(member, topic))
    if not line.contains(game.cast.names[enemy]) { continue }
    expect line.contains(game.cast.grudge(member, enemy).charge)
    cases += 1
  }

  expect cases > 0
}

// An event is told when the action is over, and by then a feud may have ended.
test "no later peace changes the words for something that has happened" (events: List<Event>) {
  start = Game.new(1)
  var later = copy start
  for peace in start.band.peace_order() { _ = later.band.meet(peace.group()) }
  for event in events {
    if event is :chat(member, :enemy(other)) and other == member { continue }
    expect story.tell(later, event) == story.tell(start, event)
  }
}

test "the manager props or closes the door in reach, and doing so again lets it swing" {
  var game = Game.new(1)
  (action, state) =
    each((Action.prop_door, DoorState.propped), (Action.close_door, DoorState.closed))
  while game.backstage.door_in_reach() is none { _ = game.act(:walk(:down)) }
  door = game.backstage.door_in_reach() else panic("they're beside it")
  _ = game.act(action)
  expect game.backstage.doors[door] == state
  _ = game.act(action)
  expect game.backstage.doors[door] is :swinging
}

test "a chat is with the nearest musician, and never with one in the next room" {
  var game = Game.new(each(0..4)), crowds = 0
  for action in rehearsal.play(game).actions {
    manager = game.backstage.manager
    here = game.musicians.filter(each => each.room == game.backstage.manager_room())
    var trial = copy game
    if here.is_empty() {
      expect trial.act(:talk) fails :nobody_here
    } else {
      some(:chat(member, _)) = trial.act(:talk).first() else panic("there was no chat")
      expect here.has(game.musicians[member])
      expect game.musicians[member].spot.distance(manager)
        == here.map(each => each.spot.distance(manager)).min()
      if here.size > 1 { crowds += 1 }
    }

    _ = game.act(action)
  }

  expect crowds > 0
}

test "a peace leaves its go-between owing a favour, and nobody else" {
  var game = Game.new(each(0..4)), peaces = 0
  expect game.owes_favour == [true; 5]
  for action in rehearsal.play(game).actions {
    game.owes_favour = [false; 5]
    last = game.act(action).last()
    thanked: Member? = if last is some(:peace(peace, _)) { peace.go_between } else { none }
    for member in 0..band_size { expect game.owes_favour[member] == (thanked == member) }
    if thanked is not none { peaces += 1 }
  }

  expect peaces == 6
}
