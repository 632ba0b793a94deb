// Chooses an evening that's fair to the player, by having a stand-in manager play it first. The
// stand-in has only the player's actions, but knows every grudge, and tries each plan on a copy of
// the game before it commits to one.
import random
import ./arena { Direction, Spot }
import ./band { Group, Member, band_size }
import ./game { Action, Event, Game }
import ./route { Obstacles }

// How long to keep to one plan.
const plan_time = 15m

// The player has to learn the band and will make mistakes, so the stand-in has to finish this
// early.
const time_to_spare = 45m

// The first of this seed's evenings that's fair, which more than nine in ten are.
pub fn fair_game(seed: Int) -> Game {
  // This gives the README's figure itself, so that it can't change along with `time_to_spare`.
  claim play(result).end.is_won() and play(result).end.time_left >= 45m
  claim not wins_itself(result)

  var rng = random.new(seed)
  loop {
    game = Game.new(rng.below(Int.max_value()))
    if is_fair(game) { return game }
  }
}

fn is_fair(game: Game) -> Bool {
  end = play(game).end
  end.is_won() and end.time_left >= time_to_spare and not wins_itself(game)
}

fn wins_itself(start: Game) -> Bool {
  var idle = Attempt { end: start }
  while not idle.end.is_over() { _ = idle.act(:wait) }
  idle.end.is_won()
}

// Some actions, and the game that they lead to.
pub data Attempt { end: Game, actions: List<Action> = [] }

fn Attempt.act(edit self, action: Action) -> List<Event> {
  @actions.push(action)

  // allow(slow-guard): the check looks at just 25 relationships.
  @end.act(action) catch refusal { panic("the stand-in was refused: {refusal}") }
}

// Makes the quickest peace that it can, again and again, until the game is over.
pub fn play(start: Game) -> Attempt {
  var played = Attempt { end: start }
  while not played.end.is_over() {
    plans = orders(played.end).filter_map(order => gather(played.end, order))
    if plans.max_by(plan => plan.end.time_left) is some(quickest) {
      played = Attempt { end: quickest.end, actions: played.actions + quickest.actions }
    } else {
      pause(edit played)
    }
  }

  played
}

// If no plan works yet, it puts the urn down, so that its followers drink up and leave.
fn pause(edit played: Attempt) {
  if played.end.backstage.urn is :carried { _ = played.act(:move_urn) }
  until = played.end.time_left - 30s
  while not played.end.is_over() and played.end.time_left > until { _ = played.act(:wait) }
}

// Each order in which three members who can make a peace could be gathered.
fn orders(game: Game) -> List<[Member; 3]> {
  var all = List<[Member; 3]>()
  for a in 0..band_size {
    for b in 0..band_size {
      for c in 0..band_size {
        if game.band.judge(Group.of([a, b, c])) is :peace(_) { all.push([a, b, c]) }
      }
    }
  }

  all
}

// Gathers these three with the urn, in this order. Returns none if that makes no peace.
fn gather(start: Game, order: [Member; 3]) -> Attempt? {
  var plan = Attempt { end: start }, gathered = 0
  while not plan.end.is_over() and start.time_left - plan.end.time_left < plan_time {
    if gathered < 2 and plan.end.musicians[order[gathered]].room == plan.end.backstage.urn_room() {
      gathered += 1
    }

    action = match plan.end.backstage.urn {
      :standing(spot) if spot == plan.end.backstage.manager => Action.move_urn
      :standing(spot) => step_toward(plan.end, spot)
      :carried => fetch(plan.end, order[gathered])
    }

    if plan.act(action).last() is some(:peace(_)) { return plan }
  }

  none
}

fn step_toward(game: Game, goal: Spot) -> Action {
  (plan, here) = (game.backstage.arena, game.backstage.manager)
  steps = route.shortest(plan, here, goal, Obstacles {}) else panic("every spot can be reached")
  step = steps.first() else return :wait

  // A follower won't come through a door if they can see an enemy behind it.
  is_leading = game.backstage.urn is :carried
  if is_leading and step.door is some(door) and game.backstage.doors[door] is :propped {
    return :prop_door
  }

  :walk(Direction.all.first_where(way => plan.step(here, way) == step) else panic("it's a step"))
}

// Takes the urn to a musician. At a dressing room, it props the door just until they notice.
fn fetch(game: Game, member: Member) -> Action {
  (plan, target) = (game.backstage.arena, game.musicians[member])
  if plan.rooms[target.room].purpose is not :dressing(_) {
    if target.room == game.backstage.manager_room() { return :wait }
    return step_toward(game, target.spot)
  }

  door = plan.doors.find_where(each => each.one == target.room) else panic("it has a door")
  doorway = plan.doors[door].spot
  outside = doorway.next(if target.spot.y < doorway.y { :down } else { :up })
  if game.backstage.manager != outside { return step_toward(game, outside) }
  is_propped = game.backstage.doors[door] is :propped
  if is_propped == (target.want() is :own_room) { :wait } else { :prop_door }
}
