// dressing-rooms [--seed N]
//
// Runs Five Separate Dressing Rooms on the terminal until the player quits.
import cli
import io
import screen_io { ScreenIo }
import terminal
import extra/term_ui as ui
import ./app { App, seed_count }
import ./view

// Reconcile five feuding musicians in the two hours before their show.
data Options {
  seed: u32?,  // play the band and arena with this number, and not a random one
}

Options is cli.Cli { seed as "--seed N" }

// How long the program has to finish after a signal such as SIGTERM.
const time_to_stop = 5s

// Takes over the terminal, runs the view until it ends, and then puts the terminal back.
fn run_on_screen(edit app: App) -> ui.Ending {
  (ending, received) = terminal.full_screen(time_to_stop, screen => with ScreenIo = screen.io() {
    ui.run(edit app, (edit draft, edit provider) => with ui.View = edit provider {
      view.show(edit draft)
    })
  })

  // If a signal stopped the program, it exits by that signal once main has returned.
  if received is some(signal) { Signals.exit_with_signal(signal) }
  ending
}

fn main() -> u8 {
  options = cli.read<Options>("dressing-rooms") catch e { return cli.report(e) }
  seed: Int = if options.seed is some(chosen) { chosen } else { Random.below(seed_count) }
  var app = App.new(seed)
  app.open_page(:help)
  ending = run_on_screen(edit app) catch e {
    return io.report(1, "dressing-rooms: can't use the terminal: {e}")
  }

  match ending {
    :quit => 0
    :interrupted => 130  // as a shell reports Ctrl-C
  }
}
