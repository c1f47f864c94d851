// oasis [--seed N]
//
// The Shrinking Oasis, a game of wells, date palms and salt.
import cli
import io
import screen_io { ScreenIo }
import terminal
import extra/term_ui as ui
import ./app { App }
import ./view

// Keep the water of a desert village for forty years.
data Options is cli.Cli {
  seed: Int?,  // play the same run of weather again
}

// How long the program has to finish after a signal such as SIGTERM.
const time_to_stop = 5s

// Takes over the terminal, runs the view until it ends, and then puts the terminal back.
fn run_on_screen(edit state: App) -> ui.Ending {
  (ending, received) = terminal.full_screen(time_to_stop, screen => with ScreenIo = screen.io() {
    ui.run(edit state, (edit draft, edit provider) => with ui.View = edit provider {
      view.show(edit draft)
    })
  })

  // If a signal stopped the program, it exits by that signal once main has returned.
  if received is some(signal) { Signals.exit_with_signal(signal) }
  ending
}

fn main() -> u8 {
  options = cli.read<Options>("oasis") catch e { return cli.report(e) }
  var state = App.new(options.seed else Random.below(app.seed_count))
  state.dialog = :help
  ending = run_on_screen(edit state) catch e {
    return io.report(1, "oasis: can't use the terminal: {e}")
  }

  match ending {
    :quit => 0
    :interrupted => 130  // as a shell reports Ctrl-C
  }
}
