// The state of the interface, and what the player can do to it.
import ./game { Action, Game }
import ./story

pub type App {
  pub readonly game: Game,
  // What has happened, oldest first.
  pub readonly log: List<Text> = [],
  // Why the last action was refused, if it was.
  pub readonly warning: Text = "",
}

pub fn App.new(take game: Game) -> App { App { game } }

pub fn App.act(edit self, action: Action) {
  if @game.is_over() { return }
  @warning = ""
  events = @game.act(action) catch refusal {
    @warning = refusal.message
    return
  }

  for event in events {
    line = story.tell(@game, event)
    if @log.last() != line { @log.push(line) }
  }
}
