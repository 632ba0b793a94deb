// What the screen shows, and what each key does.
import extra/term_ui as ui
import extra/tui { Key, Run, Style }
import ./app { App }
import ./arena { Haunt, arena_height }
import ./band { Member }
import ./cast { Cast, instruments }
import ./game { Action, Game }
import ./map_view { Mark, map_columns }
import ./musician { Musician }
import ./notebook { Bond }
import ./pages
import ./palette
import ./scenes { Scene }
import ./stage_view
import ./story

const min_rows = 24

// The real time that a tick takes while the clock runs by itself.
pub const watching_tick = 50ms

pub const action_keys: List<(Key, Action)> = [
  (:up, :walk(:up)),
  (:down, :walk(:down)),
  (:left, :walk(:left)),
  (:right, :walk(:right)),
  (:char('k'), :walk(:up)),
  (:char('j'), :walk(:down)),
  (:char('h'), :walk(:left)),
  (:char('l'), :walk(:right)),
  (:char('p'), :prop_door),
  (:char('c'), :close_door),
  (:char('u'), :move_urn),
  (:char('t'), :talk),
  (:char('.'), :wait),
]

const room_keys = "1234567"

// This runs again after every key or timer, so it changes the state only inside a handler.
pub fn show(edit app: App) {
  ui.with_size((columns, rows) => {
    if columns < map_columns or rows < min_rows {
      ui.text(
        "Make the terminal at least {map_columns} columns by {min_rows} rows, or press q to quit."
      )
      if ui.is_pressed(:char('q')) { ui.quit() }
    } else {
      ui.row(height: :fill, () => {
        ui.spacer()
        ui.column(width: :fixed(map_columns), () => page(edit app))
        ui.spacer()
      })
    }
  })
}

fn page(edit app: App) {
  header(app.game)
  match copy app.page {
    :arena => arena_page(edit app)
    :asking(member) => asking_page(edit app, member)
    :meeting(scene) => meeting_page(edit app, scene)
    :showtime => showtime_page(edit app)
    :help => {
      pages.help()
      reading_keys(edit app)
    }
    :notebook => {
      pages.notebook(app.game)
      reading_keys(edit app)
    }
    :leaving => leaving_page(edit app)
  }
}

fn map_and_roster(game: Game) {
  ui.canvas(height: :fixed(arena_height), (edit frame) => map_view.draw(edit frame, game))
  for each in game.musicians { roster_line(game, each) }
}

fn arena_page(edit app: App) {
  map_and_roster(app.game)
  log(app)
  if app.is_watching {
    key_line([
      ("space", "stop the clock, which runs until something happens"),
      ("z", "take it back"),
    ])
  } else if app.warning.is_empty() {
    key_line(
      [
        ("←↑↓→", "walk"),
        ("p/c", "door"),
        ("u", "urn"),
        ("t", "talk"),
        ("a", "ask"),
        ("space", "wait"),
        ("z", "undo"),
        ("n", "notes"),
        ("?", "help"),
        ("q", "quit"),
      ],
      gap: 1,
    )
  } else {
    ui.label(app.warning, style: palette.bad)
  }

  for (key, action) in action_keys {
    if ui.is_pressed(key) { app.act(action) }
  }

  if ui.is_pressed(:char('a')) { app.start_asking() }
  if ui.is_pressed(:char('z')) { app.take_back() }
  if ui.is_pressed(:char(' ')) { app.toggle_watching() }
  if app.is_watching and ui.every("clock", watching_tick) { app.watch() }
  if ui.is_pressed(:char('n')) { app.open_page(:notebook) }
  if ui.is_pressed(:char('?')) { app.open_page(:help) }
  if ui.is_pressed(:char('q')) { app.open_page(:leaving) }
}

// The list of what can be asked takes the log's place.
fn asking_page(edit app: App, member: Member) {
  map_and_roster(app.game)
  name = copy app.game.cast.names[member]
  haunts: List<Haunt> = if app.game.owes_favour[member] {
    app.game.backstage.arena.haunts()
  } else {
    []
  }

  has_promise = app.game.musicians[member].promise is not none
  ui.column(height: :fill, () => {
    heading = if haunts.is_empty() {
      "{name} has a promise to keep, and owes you no favour."
    } else {
      "Call in a favour, and ask {name} to wait in:"
    }

    ui.styled_text(palette.with_names(app.game.cast, heading, palette.plain), wraps: false)
    if not haunts.is_empty() {
      key_line(List.filled_by(haunts.size, at => (room_keys[at..=at], haunts[at].title)))
    }

    if has_promise { key_line([("0", "Let {name} go")]) }
  })

  key_line([("Esc or a", "cancel")])
  for at, haunt in haunts {
    if ui.is_pressed(:char(Char(room_keys[at]))) { app.ask(:wait_in(haunt)) }
  }

  if has_promise and ui.is_pressed(:char('0')) { app.ask(:let_go) }
  if ui.is_pressed(:escape) or ui.is_pressed(:char('a')) { app.close_page() }
}

// The keys for a page that's only there to be read.
fn reading_keys(edit app: App) {
  key_line([("Enter", "go backstage"), ("q", "quit")])
  if ui.is_pressed(:enter) or ui.is_pressed(:escape) or ui.is_pressed(:char('n')) {
    app.close_page()
  }

  if ui.is_pressed(:char('q')) { app.open_page(:leaving) }
}

fn leaving_page(edit app: App) {
  ui.panel("Leave the band to it?", height: :fill, padding: (1, 0), () => {
    ui.text("The evening isn't saved. To meet this band again, start with --seed {app.seed}.")
  })

  key_line([("y", "quit"), ("n", "stay")])
  if ui.is_pressed(:char('y')) { ui.quit() }
  if ui.is_pressed(:char('n')) or ui.is_pressed(:escape) { app.close_page() }
}

// Only Enter closes it, so that a key that's held down can't skip it.
fn meeting_page(edit app: App, scene: Scene) {
  mark = Mark {
    room: scene.room,
    glyph: if scene.is_happy { "♥" } else { "!" },
    style: mood(scene),
  }

  ui.canvas(height: :fixed(arena_height), (edit frame) => map_view.draw(edit frame, app.game, mark))
  scene_panel(app.game.cast, scene)
  key_line([("Enter", "go on")])
  if ui.is_pressed(:enter) { app.close_page() }
}

fn showtime_page(edit app: App) {
  // If the evening ended during a chat, its words take the place of the crowd's back row.
  rows = stage_view.rows - if app.log.last_words() is none { 0 } else { 1 }
  ui.canvas(height: :fixed(rows), (edit frame) => stage_view.draw(edit frame, app.game))
  if app.log.last_words() is some(words) {
    ui.styled_text(palette.with_names(app.game.cast, words, palette.plain), wraps: false)
  }

  scene_panel(app.game.cast, scenes.showtime(app.game))
  key_line([("r", "try seed {app.seed} again"), ("b", "another band"), ("q", "quit")])
  if ui.is_pressed(:char('r')) { app.try_again() }
  if ui.is_pressed(:char('b')) { app.next_band() }
  if ui.is_pressed(:char('q')) { ui.quit() }
}

fn mood(scene: Scene) -> Style {
  if scene.is_happy { palette.good } else { palette.bad }
}

fn scene_panel(cast: Cast, scene: Scene) {
  ui.panel(scene.title, height: :fill, gap: 1, padding: (1, 0), border_style: mood(scene), () => {
    for paragraph in scene.paragraphs {
      ui.styled_text(palette.with_names(cast, paragraph, palette.plain))
    }
  })
}

fn header(game: Game) {
  ui.row(gap: 3, () => {
    ui.label(game.cast.band_name.upper_ascii(), style: palette.strong)
    ui.spacer()
    ui.label("{game.band.feuds().size.with_noun("feud", "feuds")} left")
    ui.label(
      "Showtime in {clock(game.time_left)}",
      style: if game.time_left < 15m { palette.bad } else { palette.strong },
    )
  })
}

table bond_mark(bond: Bond) -> (Str, Style) {
  :unknown => ("?", palette.faint)
  :trust   => ("♥", palette.good)
  :feud    => ("×", palette.bad)
}

// Who they are, whether they owe a favour, how they get on with each of the others, and what
// they're doing. The longest fills the smallest screen.
fn roster_line(game: Game, who: Musician) {
  var runs: List<Run> = [
    Run { text: game.cast.names[who.member].pad_end(6), style: palette.member(who.member) },
    Run { text: if game.owes_favour[who.member] { "★ " } else { "  " }, style: palette.strong },
    Run { text: instruments[who.member].pad_end(7), style: palette.faint },
  ]

  for other in game.musicians {
    if other.member == who.member {
      runs.push(Run { text: "   " })
      continue
    }

    bond = game.notebook.bond(game.band, who.member, other.member)
    (mark, style) = bond_mark(bond)
    runs.push(Run { text: mark, style })
    runs.push(Run {
      text: "{game.cast.initial(other.member)} ",
      style: if bond is :unknown { style } else { palette.member(other.member) },
    })
  }

  is_known = game.notebook.knows_habits(who.member)
  runs.push(Run {
    text: story.status(game, who),
    style: if is_known { palette.plain } else { palette.faint },
  })

  if is_known and not who.drinks_coffee() {
    runs.push(Run { text: " (no coffee)", style: palette.coffee })
  }

  ui.styled_text(runs, wraps: false)
}

// The latest lines that fit, with the newest at the bottom.
fn log(app: App) {
  ui.canvas((edit frame) => {
    lines = app.log.latest_lines(frame.rows)
    for at, line in lines {
      style = if at == lines.size - 1 { palette.plain } else { palette.faint }
      frame.put_row(0, frame.rows - lines.size + at, palette.with_names(app.game.cast, line, style))
    }
  })
}

fn clock(time: Duration) -> Text {
  seconds = time.seconds()
  "{seconds / 3600}:{(seconds / 60 % 60).zero_pad(2)}:{(seconds % 60).zero_pad(2)}"
}

fn key_line(keys: [(Str, Str)], gap: Size = 2) {
  var runs = List<Run>()
  for (key, meaning) in keys {
    runs.push(Run { text: key, style: palette.strong })
    runs.push(Run { text: " {meaning}" + " ".repeat(gap), style: palette.faint })
  }

  ui.styled_text(runs, wraps: false)
}
