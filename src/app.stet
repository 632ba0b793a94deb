// The state of the interface, and what the player can do to it.
import ./game { Action, Game }

pub type App {
  pub readonly game: Game,
  // Why the last action was refused, if it was.
  pub readonly warning: Text = "",
}

pub fn App.new(take game: Game) -> App { App { game } }

pub fn App.act(edit self, action: Action) {
  if @game.is_over() { return }
  @warning = ""
  _ = @game.act(action) catch refusal { @warning = refusal.message }
}
