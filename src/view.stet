// What the screen shows, and what each key does.
import extra/term_ui as ui
import extra/tui { Key, Run }
import ./app { App }
import ./arena { arena_height }
import ./game { Action, Game }
import ./map_view { map_columns }
import ./palette

const min_rows = 24

const action_keys: List<(Key, Action)> = [
  (:up, :walk(:up)),
  (:down, :walk(:down)),
  (:left, :walk(:left)),
  (:right, :walk(:right)),
  (:char('k'), :walk(:up)),
  (:char('j'), :walk(:down)),
  (:char('h'), :walk(:left)),
  (:char('l'), :walk(:right)),
  (:char('p'), :prop_door),
  (:char('c'), :close_door),
  (:char('u'), :move_urn),
  (:char('.'), :wait),
]

// This runs again after every key or timer, so it changes the state only inside a handler.
pub fn show(edit app: App) {
  ui.with_size((columns, rows) => {
    if columns < map_columns or rows < min_rows {
      ui.text(
        "Make the terminal at least {map_columns} columns by {min_rows} rows, or press q to quit."
      )
      if ui.is_pressed(:char('q')) { ui.quit() }
    } else {
      ui.row(height: :fill, () => {
        ui.spacer()
        ui.column(width: :fixed(map_columns), () => arena_screen(edit app))
        ui.spacer()
      })
    }
  })
}

fn arena_screen(edit app: App) {
  header(app.game)
  ui.canvas(height: :fixed(arena_height), (edit frame) => map_view.draw(edit frame, app.game))
  ui.spacer()
  if app.warning.is_empty() {
    key_line([("arrows", "walk"), ("p", "prop"), ("c", "close"), ("u", "urn"), ("q", "quit")])
  } else {
    ui.label(app.warning, style: palette.bad)
  }

  for (key, action) in action_keys {
    if ui.is_pressed(key) { app.act(action) }
  }

  if ui.is_pressed(:char('q')) { ui.quit() }
}

fn header(game: Game) {
  ui.row(gap: 3, () => {
    ui.label(game.cast.band_name.upper_ascii(), style: palette.strong)
    ui.spacer()
    ui.label("{game.band.feuds().size.with_noun("feud", "feuds")} left")
    ui.label(
      "Showtime in {clock(game.time_left)}",
      style: if game.time_left < 15m { palette.bad } else { palette.strong },
    )
  })
}

fn clock(time: Duration) -> Text {
  seconds = time.seconds()
  "{seconds / 3600}:{(seconds / 60 % 60).zero_pad(2)}:{(seconds % 60).zero_pad(2)}"
}

fn key_line(keys: [(Str, Str)]) {
  var runs = List<Run>()
  for (key, meaning) in keys {
    runs.push(Run { text: key, style: palette.strong })
    runs.push(Run { text: " {meaning}  ", style: palette.faint })
  }

  ui.styled_text(runs, wraps: false)
}
