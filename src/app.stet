// The state of the interface, and what the player can do to it.
import random
import ./band { Member }
import ./event_log { EventLog }
import ./game { Action, Event, Game, Request }
import ./rehearsal
import ./scenes { Scene }
import ./story

// The seeds that the program chooses are short enough to note down.
pub const seed_count = 1_000_000

pub type Page = arena | asking(Member) | meeting(Scene) | showtime | help | notebook | leaving

// All of an App that an action changes, and that taking it back restores.
type Snapshot { game: Game, log: EventLog }

pub type App {
  pub readonly seed: Int,
  // The game as it began, for another try.
  start: Game,
  pub readonly game: Game,
  pub readonly page: Page = :arena,
  // While this is set, the clock runs by itself.
  pub readonly is_watching: Bool = false,
  // Whether the clock has moved since Space was last pressed.
  has_run_begun: Bool = false,
  pub readonly log: EventLog = EventLog.new(),
  // Why the last action was refused, or that it was taken back.
  pub readonly warning: Text = "",
  // How things stood before the last action, if that can be taken back.
  undo: Frozen<Snapshot>? = none,
}
  // There's never a way back to before a peace.
  claim if @undo is some(before) { before.game.band == @game.band }

spec fn App.is_at(self, snapshot: Snapshot) -> Bool {
  identical(@game, snapshot.game) and @log == snapshot.log
}

// The evening is the same, and so is what can be taken back.
spec fn App.is_same_evening(self, other: App) -> Bool {
  identical(@game, other.game) and @log == other.log and identical(@undo, other.undo)
}

// What took no time changed nothing, and a peace can't be taken back. Anything else can be, to just
// how things stood `earlier`, or to the start of the run that it continues.
spec fn App.is_undo_right(self, earlier: App, continues_run: Bool) -> Bool {
  if @game.time_left == earlier.game.time_left {
    @is_same_evening(earlier)
  } else if @game.band != earlier.game.band {
    @undo is none
  } else if continues_run {
    identical(@undo, earlier.undo)
  } else {
    @undo is some(before) and earlier.is_at(before.value)
  }
}

pub fn App.new(seed: Int) -> App { App.of(seed, rehearsal.fair_game(seed)) }

pub fn App.of(seed: Int, take game: Game) -> App { App { seed, start: copy game, game } }

pub fn App.try_again(edit self) { self = App.of(@seed, @start) }

pub fn App.next_band(edit self) {
  var rng = random.new(@seed)
  self = App.new(rng.below(seed_count))
}

fn App.snapshot(self) -> Frozen<Snapshot> { Frozen.of(Snapshot { game: @game, log: @log }) }

pub fn App.act(edit self, action: Action) {
  claim @is_undo_right(old self, false)

  _ = @play(action)
}

pub fn App.take_back(edit self) {
  // It goes all the way back, just once, or changes nothing in the evening.
  claim if old @page is :arena and old @undo is some(before) {
    @is_at(before.value) and @undo is none
  } else {
    @is_same_evening(old self)
  }

  claim if old @page is :arena { not @is_watching } else { identical(self, old self) }

  // The harm: a peace is never undone.
  claim @game.band == old @game.band

  if @page is not :arena { return }
  @is_watching = false
  before = @undo.take() else {
    @warning = "There's nothing you can take back."
    return
  }

  (@game, @log) = (before.game, before.log)
  @warning = "Taken back."
}

// Lists what the manager can ask here, or says why there's nothing.
pub fn App.start_asking(edit self) {
  (@warning, @is_watching) = ("", false)
  member = @game.whom_to_ask() catch refusal {
    @warning = story.explain(@game, refusal)
    return
  }

  @open_page(:asking(member))
}

pub fn App.ask(edit self, request: Request) {
  @close_page()
  @act(:ask(request))
}

// Takes an action, and returns whether there's any news. The log's size wouldn't say, since it
// doesn't repeat a line.
fn App.play(edit self, action: Action, continues_run: Bool = false) -> Bool {
  claim @is_undo_right(old self, continues_run)

  if @page is not :arena { return false }
  (@warning, @is_watching) = ("", false)
  before = if continues_run { @undo } else { @snapshot() }
  notebook_before = copy @game.notebook

  // allow(slow-guard): the check looks at just 25 relationships.
  events = @game.act(action) catch refusal {
    @warning = story.explain(@game, refusal)
    return false
  }

  // A peace is never undone, so nor is the action that made it.
  @undo = if events.last() is some(:peace(_)) { none } else { before }
  @log.record(events, @game, notebook_before)
  @show_outcome(events)
  not events.is_empty()
}

// A meeting is the last of an action's events, and has a page of its own.
fn App.show_outcome(edit self, events: [Event]) {
  match events.last() {
    some(:peace(made)) => @page = :meeting(scenes.peace(@game, made.peace, made.room))
    some(:quarrel(quarrel)) => @page = :meeting(scenes.quarrel(@game, quarrel))
    else => @close_page()
  }
}

pub fn App.toggle_watching(edit self) {
  (@warning, @is_watching, @has_run_begun) = ("", not @is_watching, false)
}

// Waits for one tick, and goes on watching unless there's news. A run's ticks are all one action.
pub fn App.watch(edit self) {
  claim @is_undo_right(old self, old @has_run_begun) and @has_run_begun

  has_news = @play(:wait, continues_run: @has_run_begun)
  @has_run_begun = true
  @is_watching = @page is :arena and not has_news
}

pub fn App.open_page(edit self, take page: Page) { (@page, @is_watching) = (page, false) }

// Goes back to the arena, or on to the show if the game is over.
pub fn App.close_page(edit self) {
  @page = if @game.is_over() { :showtime } else { :arena }
}
