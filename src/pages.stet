// The pages that are only there to be read: how to play, and the manager's notebook.
import extra/term_ui as ui
import extra/tui { Run, Style }
import ./backstage { DoorState }
import ./band { Member }
import ./game { Game, quarrel_time }
import ./habits { Habit }
import ./map_view { door_glyph, door_style }
import ./musician { Musician, patience, promised_stay }
import ./palette
import ./scenes
import ./story

pub fn help() {
  ui.panel("FIVE SEPARATE DRESSING ROOMS", height: :fill, gap: 1, padding: (1, 0), () => {
    ui.text(
      "You manage a band that hasn't spoken in twenty years. The show is in two hours, and there are six feuds to end. Time passes only as you act."
    )
    ui.text(
      "A feud ends when the pair are in a room with someone they both trust, and no other feud is in there. Otherwise they quarrel, and you lose {quarrel_time / 1m} minutes. Nobody walks in on an enemy they can see, so a meeting must be a surprise."
    )
    ui.column(() => {
      help_line(
        "arrows",
        "@",
        palette.strong,
        "Walk (or h j k l). Space waits for news, and . for a moment.",
      )
      help_line(
        "t",
        "",
        palette.plain,
        "Talk to someone in your room, to learn about them or stall them.",
      )
      help_line(
        "a",
        "★",
        palette.strong,
        "Ask one who owes a favour to wait in a room, or let them go.",
      )
      help_line(
        "",
        "",
        palette.plain,
        "They stay {promised_stay / 1m} minutes. The go-between of a peace owes one again.",
      )
      help_line(
        "u",
        "u",
        palette.coffee,
        "Lift or put down the urn. Coffee drinkers who see it follow it.",
      )
      door_line("p", :propped, "Prop the highlighted door, to show who or what is behind it.")
      door_line(
        "c",
        :closed,
        "Close a door. They go round, or have it opened after {patience / 1m} minutes.",
      )
      door_line("", :swinging, "Press p or c again to let it swing, and hide who's behind it.")
      help_line("z", "", palette.plain, "Take back your last action, unless it made a peace.")
      help_line(
        "n",
        "",
        palette.plain,
        "Read your notes: habits, trust (♥), feuds (×) and go-betweens.",
      )
    })

    ui.text(
      "Try this: lead a go-between and one of the pair with the urn, and fetch the other last. Watch out for the two you didn't invite.",
      style: palette.faint,
    )
  })
}

fn help_line(key: Str, glyph: Str, style: Style, meaning: Str) {
  ui.styled_text([
    Run { text: key.pad_end(7), style: palette.strong },
    Run { text: glyph + " ".repeat(4 - glyph.char_count()), style },
    Run { text: meaning },
  ])
}

fn door_line(key: Str, state: DoorState, meaning: Str) {
  help_line(key, door_glyph(state, false), door_style(state), meaning)
}

pub fn notebook(game: Game) {
  ui.panel("Habits", padding: (1, 0), () => {
    for each in game.musicians {
      ui.styled_text(palette.with_names(game.cast, habits_note(game, each), palette.plain))
    }
  })

  ui.panel("Feuds", height: :fill, padding: (1, 0), () => {
    known = game.band.feuds().filter(((a, b)) => game.notebook.bond(game.band, a, b) is :feud)
    for (a, b) in known {
      ui.styled_text(palette.with_names(game.cast, feud_note(game, a, b), palette.plain))
    }

    unknown = game.band.feuds().size - known.size
    if unknown > 0 {
      ui.label(
        "{unknown.with_noun("feud", "feuds")} still to find out about.",
        style: palette.faint,
      )
    }
  })
}

fn habits_note(game: Game, who: Musician) -> Text {
  name = game.cast.names[who.member].pad_end(6)
  if not game.notebook.knows_habits(who.member) { return "{name} You haven't talked yet." }
  coffee = if not who.drinks_coffee() {
    " Never touches coffee."
  } else if who.sated_for > 0s {
    " Off coffee for {story.minutes(who.sated_for)}."
  } else {
    ""
  }

  "{name} {who.routine.map(habit_note).join(", ")}.{coffee}"
}

fn habit_note(habit: Habit) -> Text {
  match habit.want {
    :own_room => "Own room {story.minutes(habit.stay)}"
    :coffee => "coffee {story.minutes(habit.stay)}"
    :haunt(haunt) => "{haunt.title} {story.minutes(habit.stay)}"
  }
}

fn feud_note(game: Game, a: Member, b: Member) -> Text {
  friends = game.notebook.go_betweens(game.band, a, b)
  way = if friends.is_empty() {
    "You know of no go-between yet."
  } else {
    "Both trust {scenes.list_names(game, friends)}."
  }

  "{scenes.list_names(game, [a, b])}, over {game.cast.grudge(a, b).subject}. {way}"
}
