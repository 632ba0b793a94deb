import ./backstage { DoorState }
import ./rehearsal
import ./route { Obstacles }
import ./story

test "a step takes twice as long with the urn, and a refused action takes no time" {
  var game = Game.new(1)
  _ = game.act(:walk(:right))
  expect game.time_left == evening - 3s

  _ = game.act(:move_urn)
  _ = game.act(:walk(:left))
  expect game.time_left == evening - 12s

  before = copy game
  expect game.act(:close_door) fails :no_door
  expect game == before
}

test "the show starts after two hours" {
  var game = Game.new(1)
  while not game.is_over() { _ = game.act(:wait) }
  expect game.time_left == 0s
}

// Waits for the next meeting, and returns it with the game as it was just before.
fn Game.wait_for_meeting(edit self) -> (Event, Game)? {
  while not @is_over() {
    before = copy self
    if @act(:wait).last() is some(event) and event.is_meeting() { return (event, before) }
  }

  none
}

test "left alone, the band quarrels, which costs five minutes and sends the pair to their rooms" {
  var game = Game.new(1)
  some((:quarrel(quarrel), before)) = game.wait_for_meeting() else panic("they didn't quarrel")
  expect game.time_left == before.time_left - 3s - 5m and game.band == before.band
  expect game.notebook.bond(game.band, quarrel.one, quarrel.other) is :feud
  for member in [quarrel.one, quarrel.other] {
    expect game.musicians[member].room == game.backstage.arena.room_for(:dressing(member))
  }
}

fn Action.is_chat(self) -> Bool { self is :talk | :ask(_) }

// Plays at random. It mostly keeps going the same way, so as to get round the arena.
fn random_action(edit rng: random.Rng, edit heading: Direction) -> Action {
  if rng.below(5) == 0 { heading = Direction.all[rng.below(4)] }
  match rng.below(20) {
    0 | 1 => :prop_door
    2 | 3 => :close_door
    4 => :move_urn
    5 => :talk
    else => :walk(heading)
  }
}

fn check_nobody_is_with_an_enemy(game: Game) {
  for each in game.musicians {
    expect each.room == game.backstage.arena.room_at(each.spot)
    if game.backstage.arena.rooms[each.room].purpose is :dressing(owner) {
      expect owner == each.member
    }

    for other in game.musicians {
      expect each.room != other.room or game.band.trusts(each.member, other.member)
    }
  }
}

fn check_only_a_peace_ends_a_feud(before: Game, after: Game, events: [Event]) {
  ended = before.band.feuds().filter(feud => not after.band.feuds().has(feud))
  expect after.band.feuds().size == before.band.feuds().size - ended.size
  some(:peace(Reconciliation { peace, room, .. })) = events.last() else {
    expect ended.is_empty()
    return
  }

  expect ended == [(peace.one, peace.other)]
  expect [peace.one, peace.other, peace.go_between].all(
    member => after.musicians[member].room == room
  )
  expect before.band.trusts(peace.go_between, peace.one)
    and before.band.trusts(peace.go_between, peace.other)
}

// One tick of the clock, in which each musician can take one step.
data Tick { before: Game, after: Game, events: List<Event> }

// The room that a member got to, before any quarrel was broken up.
fn Tick.room_reached(self, member: Member) -> RoomId {
  if @events.last() is some(:quarrel(quarrel)) and quarrel.present.has[member] {
    return quarrel.room
  }

  @after.musicians[member].room
}

// Whether `member` came into a room with `other` in it. Those who move later hadn't moved yet.
fn Tick.walked_in_on(self, member: Member, other: Member) -> Bool {
  room = if other < member { @room_reached(other) } else { @before.musicians[other].room }
  room == @room_reached(member) and room != @before.musicians[member].room
}

fn Tick.was_sent_home(self, member: Member) -> Bool {
  some(:quarrel(quarrel)) = @events.last() else return false
  quarrel.present.has[member]
    and @before.musicians.any(
      other => quarrel.present.has[other.member] and not @before.band.trusts(member, other.member)
    )
}

// Each musician has stayed put or taken one step that's allowed, and may then have been sent home.
fn Tick.check_steps(self) {
  (plan, doors) = (@after.backstage.arena, @after.backstage.doors)
  for member, now in @after.musicians {
    was = @before.musicians[member]
    steps = Direction.all.filter_map(way => plan.step(was.spot, way))
    taken = if @was_sent_home(member) {
      expect now.spot == plan.rooms[plan.room_for(:dressing(member))].seat(member)
      expect now.habit_index == 0 and now.stay_left == now.routine[0].stay
      if was.room == @room_reached(member) { continue }
      steps.first_where(step => step.room == @room_reached(member))
    } else {
      if now.spot == was.spot { continue }
      steps.first_where(step => step.to == now.spot)
    }

    door = (taken else panic("they jumped")).door else continue
    expect doors[door] is not :closed
    is_enemy_there = @before.musicians.any(
      other => @walked_in_on(member, other.member) and not @before.band.trusts(member, other.member)
    )

    expect not (is_enemy_there and doors[door] is :propped)
  }
}

// The manager learns how two people get on by seeing them together, or one avoid the other.
fn Tick.check_notebook(self) {
  band = @after.band
  for a in 0..band_size {
    for b in 0..a {
      is_avoided = @events.has(:deed(a, :avoids(b))) or @events.has(:deed(b, :avoids(a)))
      if is_avoided { expect not @before.band.trusts(a, b) }
      is_known = @before.notebook.bond(band, a, b) is not :unknown
        or is_avoided
        or @walked_in_on(a, b)
        or @walked_in_on(b, a)
      expect (@after.notebook.bond(band, a, b) is not :unknown) == is_known
    }
  }
}

// If someone is left without a route, and would have walked on but for their enemies, then the
// manager knows of their feud with someone whom they can see.
fn Tick.check_waits_are_explained(self) {
  // A roadie changes the doors partway through a tick, so it isn't clear who saw what.
  if @events.any(event => event is :deed(_, :calls_roadie(_))) { return }
  backstage = @after.backstage
  for member, now in @after.musicians {
    var alone = copy @before.musicians[member]
    if now.route is not none or now == alone { continue }
    _ = alone.act(backstage, [])
    if alone.spot == now.spot { continue }
    expect any other in 0..band_size {
      room = if other < member { @room_reached(other) } else { @before.musicians[other].room }
      backstage.is_in_sight(now.room, room)
        and @after.notebook.bond(@before.band, member, other) is :feud
    }
  }
}

fn Tick.check(self) {
  check_nobody_is_with_an_enemy(@after)
  check_only_a_peace_ends_a_feud(@before, @after, @events)
  @check_steps()
  @check_notebook()
  @check_waits_are_explained()
}

// The others take several steps during a chat, so this plays it again a tick at a time, and checks
// that it comes to the same.
fn replay_chat(
  before: Game,
  after: Game,
  action: Action,
  member: Member,
  events: [Event],
) -> List<Tick> {
  var game = copy before
  topic = if action is :ask(request) {
    game.grant(member, request)
  } else {
    game.notebook.chat_with(game.band, member)
  }

  game.send_to_back(member)

  // A request teaches the manager nothing, and moves nobody.
  held = copy game.musicians[member]
  expect if action is :talk {
    held == before.musicians[member]
  } else {
    game.notebook == before.notebook and held.spot == before.musicians[member].spot
  }

  var replayed: List<Event> = [:chat(member, topic)], ticks = List<Tick>()
  while before.time_left - game.time_left < 30s and not game.is_over() {
    was = copy game
    news = game.pass(tick, held: member)
    ticks.push(Tick { before: was, after: game, events: news })
    replayed.extend(news)
    if news.any(event => event.is_meeting()) { break }
    expect game.musicians[member] == held
  }

  expect game == after and replayed == events
  ticks
}

// How an action went. One that was refused has no events and no ticks.
data Played { refusal: Refusal? = none, events: List<Event> = [], ticks: List<Tick> = [] }

// Acts, and checks every rule on what happened.
fn Game.act_and_check(edit self, action: Action) -> Played {
  before = copy self
  events = @act(action) catch refusal {
    expect self == before
    return Played { refusal }
  }

  expect 0s <= @time_left < before.time_left
  ticks: List<Tick> = if events.first() is some(:chat(member, _)) {
    replay_chat(before, self, action, member, events)
  } else {
    [Tick { before, after: self, events }]
  }

  for each in ticks { each.check() }

  quarrels = events.count(event => event is :quarrel(_))
  expect @quarrels == before.quarrels + quarrels
  expect @is_over() == (@time_left == 0s or @band.feuds().is_empty())

  // A meeting cuts an action short.
  took = before.time_left - @time_left - 5m * quarrels
  full = match action {
    :talk | :ask(_) => 30s
    :walk(_) if @backstage.urn is :carried => 6s
    else => 3s
  }

  expect took <= full and (took == full or @is_over() or events.any(event => event.is_meeting()))
  Played { events, ticks }
}

test "the rules hold all evening, whatever the manager does" (seed: u32) {
  var game = Game.new(seed), rng = random.new(seed), heading = Direction.left
  while not game.is_over() {
    _ = game.act_and_check(random_action(edit rng, edit heading))
  }
}

test "the rules hold all evening for a manager who chats whenever anyone is there" (seed: u32) {
  var game = Game.new(seed), rng = random.new(seed), heading = Direction.left
  while not game.is_over() {
    has_company = game.musicians.any(each => each.room == game.backstage.manager_room())
    _ = game.act_and_check(if has_company { :talk } else { random_action(edit rng, edit heading) })
  }
}

// Random play seldom makes a peace.
test "the rules hold all evening for a manager who wins" {
  var game = Game.new(each(0..4))
  for action in rehearsal.play(game).actions { _ = game.act_and_check(action) }
  expect game.is_won()
}

test "seeing one musician avoid another reveals their feud" {
  var game = Game.new(1)
  for door in 0..game.backstage.doors.size { game.backstage.set_door(door, :propped) }
  loop {
    before = copy game
    for event in game.act(:wait) {
      :deed(member, :avoids(enemy)) = event else continue
      expect before.notebook.bond(game.band, member, enemy) is :unknown
      expect game.notebook.bond(game.band, member, enemy) is :feud
      return
    }
  }
}

test "a musician who's shut in has the door opened after eight minutes" {
  var game = Game.new(1)
  for door in 0..game.backstage.doors.size { game.backstage.set_door(door, :closed) }
  first = copy game.musicians.min_by(each => each.stay_left) else panic("there's a band")
  var events = List<Event>()
  while not events.any(event => event is :deed(_, :calls_roadie(_))) { events = game.act(:wait) }

  expect evening - game.time_left == first.stay_left + 8m - pace
  for _ in 0..1m / tick { _ = game.act(:wait) }
  expect game.musicians[first.member].room != first.room
}

test "someone who gives up, and wants the room that they're in, isn't said to be cut off from it" {
  var game = Game.new(11)
  for door in 0..game.backstage.doors.size { game.backstage.set_door(door, :propped) }
  for member in 0..band_size { _ = game.notebook.chat_with(game.band, member) }
  loop {
    for event in game.act(:wait) {
      :deed(member, :gives_up(_)) = event else continue
      who = game.musicians[member]
      if who.room != who.wanted_room(game.backstage) { continue }
      expect not story.status(game, who).starts_with("Can't get to")
      return
    }
  }
}

test "a chat takes half a minute, teaches the manager something, and holds the musician" {
  var game = Game.new(1)
  expect game.act(:talk) fails :nobody_here
  while not game.musicians.any(each => each.room == game.backstage.manager_room()) {
    _ = game.act(:wait)
  }

  before = copy game
  guest = before.musicians.first_where(each => each.room == before.backstage.manager_room())
    else panic("they came in")
  expect game.act(:talk).first() == :chat(guest.member, :habits)
  expect game.time_left == before.time_left - 30s and game.notebook.knows_habits(guest.member)
  expect game.musicians[guest.member] == guest and game.musicians != before.musicians
}

test "a musician who's chatting when their enemy walks in hasn't forgiven them yet" {
  var game = Game.new(3), cases = 0
  for action in rehearsal.play(game).actions {
    var trial = copy game
    _ = game.act(action)
    for member in 0..band_size { _ = trial.notebook.chat_with(trial.band, member) }
    [:chat(member, topic), .., :peace(Reconciliation { peace, .. })] =
      (trial.act(:talk) catch _ { continue }) else continue
    if member != peace.one and member != peace.other { continue }
    enemy = if member == peace.one { peace.other } else { peace.one }
    line = story.tell(trial, :chat(member, topic))
    if not line.contains(game.cast.names[enemy]) { continue }
    expect line.contains(game.cast.grudge(member, enemy).charge)
    cases += 1
  }

  expect cases > 0
}

// An event is told when the action is over, and by then a feud may have ended.
test "no later peace changes the words for something that has happened" (events: List<Event>) {
  start = Game.new(1)
  var later = copy start
  for peace in start.band.peace_order() { _ = later.band.meet(peace.group()) }
  for event in events {
    if event is :chat(member, :enemy(other)) and other == member { continue }
    expect story.tell(later, event) == story.tell(start, event)
  }
}

test "the manager props or closes the door in reach, and doing so again lets it swing" {
  var game = Game.new(1)
  (action, state) =
    each((Action.prop_door, DoorState.propped), (Action.close_door, DoorState.closed))
  while game.backstage.door_in_reach() is none { _ = game.act(:walk(:down)) }
  door = game.backstage.door_in_reach() else panic("they're beside it")
  _ = game.act(action)
  expect game.backstage.doors[door] == state
  _ = game.act(action)
  expect game.backstage.doors[door] is :swinging
}

test "a chat is with the nearest musician, and never with one in the next room" {
  var game = Game.new(each(0..4)), crowds = 0
  for action in rehearsal.play(game).actions {
    manager = game.backstage.manager
    here = game.musicians.filter(each => each.room == game.backstage.manager_room())
    var trial = copy game
    if here.is_empty() {
      expect trial.act(:talk) fails :nobody_here
    } else {
      some(:chat(member, _)) = trial.act(:talk).first() else panic("there was no chat")
      expect here.has(game.musicians[member])
      expect game.musicians[member].spot.distance(manager)
        == here.map(each => each.spot.distance(manager)).min()
      if here.size > 1 { crowds += 1 }
    }

    _ = game.act(action)
  }

  expect crowds > 0
}

test "if nobody owes a favour, a peace leaves its go-between owing one, and nobody else" {
  var game = Game.new(each(0..4)), peaces = 0
  expect game.owes_favour == [true; 5]
  for action in rehearsal.play(game).actions {
    game.owes_favour = [false; 5]
    last = game.act(action).last()
    thanked: Member? = if last is some(:peace(Reconciliation { peace, .. })) {
      peace.go_between
    } else {
      none
    }

    for member in 0..band_size { expect game.owes_favour[member] == (thanked == member) }
    if thanked is not none { peaces += 1 }
  }

  expect peaces == 6
}

// Those in the room whom both of the pair trusted, in roster order.
fn Tick.go_betweens(self, peace: Peace, room: RoomId) -> List<Member> {
  @after.musicians
    .filter(each => each.room == room)
    .map(each => each.member)
    .filter(
      member => @before.band.trusts(member, peace.one) and @before.band.trusts(member, peace.other)
    )
}

test "whoever owes what, a peace earns a favour from its first go-between who owes none" {
  var passed_on = 0
  for seed in 0..8 {
    var game = Game.new(seed)
    for action in rehearsal.play(game).actions {
      before = copy game
      some(:peace(Reconciliation { peace, room, .. })) = game.act(action).last() else continue
      go_betweens = Tick { before, after: game, events: [] }.go_betweens(peace, room)
      for bits in 0..1 << band_size {
        var trial = copy before
        for member in 0..band_size { trial.owes_favour[member] = ((bits >> member) & 1) == 1 }
        var expected = copy trial.owes_favour
        debtor = go_betweens.first_where(member => not expected[member])
        if debtor is some(member) { expected[member] = true }
        instead = if debtor == peace.go_between { none } else { debtor }
        event = Event.peace(Reconciliation { peace, room, owed_instead_by: instead })
        expect trial.act(action).last() == event and trial.owes_favour == expected
        expect story.tell(trial, event).ends_with(" owes you a favour.") == (instead is not none)
        if instead is not none { passed_on += 1 }
      }
    }
  }

  expect passed_on > 0
}

// A promise in the manager's own books: the room, the habit that was dropped for it, and the turns
// that they've had in that room.
data Promise { haunt: Haunt, dropped: Size, turns: Int = 0 }

// A plain model of favours and promises, which goes by what the manager sees and is told.
type Ledger {
  owed: Set<Member> = Set.of([0, 1, 2, 3, 4]),
  // Whom each chat was with, oldest first.
  chats: List<Member> = [],
  promises: List<Promise?> = List.filled(band_size, none),
  // How often each thing has happened.
  tally: Map<Text, Int> = Map(),
}

fn Ledger.refusal(self, listener: Member?, request: Request) -> Refusal? {
  member = listener else return :nobody_here
  if not @chats.has(member) { return :stranger(member) }
  if request is :let_go and @promises[member] is not none { return none }
  if not @owed.has(member) { return :no_favour(member) }
  if request is :let_go { :no_promise(member) } else { none }
}

fn Ledger.hear(edit self, game: Game, member: Member, topic: Topic) {
  @chats.push(member)
  if topic is :promise(haunt) {
    if @promises[member] is not none { @tally.increment("replaced") }
    dropped = @promises[member]?.dropped else game.musicians[member].habit_index
    @promises[member] = Promise { haunt, dropped }
    @owed.retain(each => each != member)
  }

  if topic is :let_go { @end(game, member, "let go") }
}

fn Ledger.end(edit self, game: Game, member: Member, how: Str) {
  promise = @promises[member].take() else panic("there was no promise")
  expect game.musicians[member].habit_index
    == if how == "sent home" { 0 } else { (promise.dropped + 1) % 3 }
  @tally.increment(how)
}

// Whether the member had a turn in this tick. Those after whoever starts a meeting miss theirs.
fn Tick.gave_turn(self, member: Member) -> Bool {
  room = match @events.last() {
    some(:peace(made)) => made.room
    some(:quarrel(quarrel)) => quarrel.room
    else => return @after.time_left.round_up(pace) < @before.time_left.round_up(pace)
  }

  @before.musicians[member..].any(each => each.room != room and @room_reached(each.member) == room)
}

fn Ledger.follow(edit self, step: Tick, held: Member?) {
  for member in 0..band_size {
    promise = copy @promises[member] else continue
    room = step.before.backstage.arena.room_for(:haunt(promise.haunt))
    was_there = step.before.musicians[member].room == room
    turns = promise.turns
      + if was_there and held != member and step.gave_turn(member) { 1 } else { 0 }
    @promises[member] = Promise { ..promise, turns }
    deeds = step.events.filter_map(event => if event is :deed(who, deed) and who == member {
      deed
    } else {
      none
    })

    has_given_up = deeds.has(:gives_up(:haunt(promise.haunt)))
    is_there = step.room_reached(member) == room
    endings = deeds.count(deed => deed is :sets_off(_) | :stays_put | :spots_urn)
    expect endings == if turns == 150 { 1 } else { 0 }
    expect deeds.has(:arrives(promise.haunt)) == (is_there and not was_there and not has_given_up)
    if turns < 150 and was_there { expect is_there and not has_given_up }

    if step.was_sent_home(member) {
      @end(step.after, member, "sent home")
    } else if deeds.has(:spots_urn) {
      @promises[member] = none  // Their stay is up, and they've skipped on to coffee.
    } else if turns == 150 or has_given_up {
      @end(step.after, member, if has_given_up { "gave up" } else { "kept" })
    } else if step.events.last() is some(:quarrel(quarrel)) and quarrel.present.has[member] {
      @tally.increment("outlasted a quarrel")
    }
  }

  if step.events.last() is some(:peace(Reconciliation { peace, room, .. })) {
    in_line = [peace.go_between] + step.go_betweens(peace, room)
    debtor = in_line.first_where(member => not @owed.has(member)) else return
    @tally.increment("owed again")
    @owed.add(debtor)
  }
}

// A plain model of which of those on one tile a chat goes to. `chats` has whom each earlier one was
// with, oldest first.
fn whose_turn(action: Action, crowd: [Member], chats: [Member]) -> Member? {
  if action is :ask(_) and chats.last_where(each => crowd.has(each)) is some(member) {
    return member
  }

  crowd.min_by(member => (chats.find_last_where(each => each == member) else -1, member))
}

// Whom this chat would be with, or be refused for.
fn Ledger.listener(self, game: Game, action: Action) -> Member? {
  here = game.musicians.filter(each => each.room == game.backstage.manager_room())
  nearest = try here.min_by(each => each.spot.distance(game.backstage.manager))
  crowd = here.filter(each => each.spot == nearest.spot).map(each => each.member)
  whose_turn(action, crowd, @chats)
}

// Acts, and holds the game to the books a tick at a time.
fn Ledger.act(edit self, edit game: Game, action: Action) {
  listener = @listener(game, action)
  played = game.act_and_check(action)
  if action is :ask(request) { expect played.refusal == @refusal(listener, request) }
  if played.refusal is not none { return }

  held = if action.is_chat() { listener } else { none }
  if held is some(member) {
    some(:chat(speaker, topic)) = played.events.first() else panic("there was no chat")
    expect speaker == member
    @hear(played.ticks[0].before, member, topic)
  }

  for step in played.ticks { @follow(step, held) }
  for each in game.musicians {
    expect game.owes_favour[each.member] == @owed.has(each.member)
    expect each.promise == @promises[each.member]?.haunt
  }
}

// Walks up to the member, working a door now and then, and tries to ask them for this.
fn Ledger.visit(
  edit self,
  edit game: Game,
  member: Member,
  request: Request,
  edit rng: random.Rng,
) {
  plan = copy game.backstage.arena
  while not game.is_over() {
    is_asked = @listener(game, :ask(request)) == member
    if is_asked or @listener(game, :talk) == member {
      @act(edit game, :ask(request))
      if is_asked and @chats.has(member) { return }
      @act(edit game, :talk)
      continue
    }

    (here, goal) = (game.backstage.manager, game.musicians[member].spot)
    some([step, ..]) = route.shortest(plan, here, goal, Obstacles {}) else return
    way = Direction.all.first_where(each => plan.step(here, each) == step) else panic("it's a step")
    @act(edit game, match rng.below(20) {
      0 | 1 => :prop_door
      2 => :close_door
      else => :walk(way)
    })
  }
}

// The manager asks three who could make a peace to one room, and then plays at random for a while.
test "favours and promises go by the books all evening, and break no other rule" {
  set_time_limit(120s)
  var tally = Map<Text, Int>()
  for seed in 0..80 {
    var game = Game.new(seed), rng = random.new(seed), heading = Direction.left, ledger = Ledger {}
    while not game.is_over() {
      (peace, haunt) = (game.band.peace_order()[0], Haunt.all[rng.below(7)])
      for member in [peace.go_between, peace.one, peace.other, rng.below(band_size)] {
        ledger.visit(
          edit game,
          member,
          if rng.below(6) == 0 { :let_go } else { :wait_in(haunt) },
          edit rng,
        )
      }

      for _ in 0..rng.below(200) {
        action = if rng.below(50) == 0 {
          Action.ask(:wait_in(haunt))
        } else {
          random_action(edit rng, edit heading)
        }

        if not game.is_over() { ledger.act(edit game, action) }
      }
    }

    for what, times in ledger.tally { tally.get_or_insert(what, 0) += times }
  }

  expect tally.size == 7 and tally.all((_, times) => times > 2)
}

// Walks the manager to a spot in their own room, while the clock stands still.
fn Game.step_over_to(edit self, spot: Spot) {
  while @backstage.manager.x < spot.x { @backstage.walk(:right) }
  while @backstage.manager.x > spot.x { @backstage.walk(:left) }
  while @backstage.manager.y < spot.y { @backstage.walk(:down) }
  while @backstage.manager.y > spot.y { @backstage.walk(:up) }
}

// Has a chat and returns whom it was with. Everyone is then put back, as if they'd all been
// waiting.
fn Game.chat_in_place(edit self, action: Action) -> Member {
  before = copy self
  some(:chat(member, _)) = @act(action).first() else panic("there was no chat")
  self = Game {
    ..self,
    backstage: before.backstage,
    band: before.band,
    musicians: before.musicians,
    owes_favour: [true; band_size],
    time_left: before.time_left,
  }

  member
}

// Those who follow the stand-in's urn often share a tile.
test "from a musician's tile, the manager can talk to them and ask them, whoever shares it" {
  var game = Game.new(each(0..4)), rng = random.new(1), crowds = 0
  for action in rehearsal.play(game).actions {
    for target in game.musicians {
      if target.room != game.backstage.manager_room() { continue }
      crowd = game.musicians.filter(each => each.spot == target.spot).map(each => each.member)
      var trial = Game { ..game, owes_favour: [true; band_size] }
      trial.step_over_to(target.spot)
      var refused: Refusal? = none
      _ = trial.act(:ask(:wait_in(:dock))) catch refusal { refused = refusal }
      expect refused == :stranger(crowd[0])

      var chats = List<Member>()
      for _ in 0..rng.below(6) {
        is_request = not chats.is_empty() and rng.below(3) == 0
        chat: Action = if is_request { :ask(:wait_in(:dock)) } else { :talk }
        member = trial.chat_in_place(chat)
        expect member == whose_turn(chat, crowd, chats)
        chats.push(member)
      }

      // The harm: whatever came before, nobody is passed over.
      var tries = 1
      while trial.chat_in_place(:talk) != target.member {
        tries += 1
        expect tries <= crowd.size
      }

      expect trial.chat_in_place(:ask(:wait_in(:dock))) == target.member
      if crowd.size > 1 { crowds += 1 }
    }

    _ = game.act(action)
  }

  expect crowds > 0
}
