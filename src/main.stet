// bundle-the-bills [SESSION]
//
// Plays the game on the terminal until the player quits.
import cli
import io
import screen_io { ScreenIo }
import terminal
import extra/term_ui as ui
import ./app { App }
import ./view

// A drafting game: get nine promises through a legislature in three bills.
data Options {
  session: u32?,  // the number of the session to play, which is otherwise chosen at random
}

Options is cli.Cli { session as "SESSION" }

// A random session's number is short enough to pass on to a friend.
const random_sessions = 99_999

// How long the program has to finish after a signal such as SIGTERM.
const time_to_stop = 5s

// Every cell of a frame takes time and memory, and a terminal can report 65535 by 65535.
const max_columns = 1000
const max_rows = 1000

// Passes a larger window off as one of the largest size. The UI asks again after each resize.
type CappedWindow {}

CappedWindow is ScreenIo {
  fn size(self) -> (Int, Int) {
    (columns, rows) = ScreenIo.size()
    (min(columns, max_columns), min(rows, max_rows))
  }

  forward palette, is_full_screen, hold, release, draw, write, read, wait_for_resize, suspend
}

// Takes over the terminal, runs the view until it ends, and then puts the terminal back.
fn run_on_screen(edit app: App) -> ui.Ending {
  (ending, received) = terminal.full_screen(time_to_stop, screen => with ScreenIo = screen.io() {
    options = ui.Options { uses_mouse: false, uses_alt: false }
    with ScreenIo = CappedWindow {} {
      ui.run(edit app, options, (edit game, edit provider) => with ui.View = edit provider {
        view.show(edit game)
      })
    }
  })

  // If a signal stopped the program, it exits by that signal once main has returned.
  if received is some(signal) { Signals.exit_with_signal(signal) }
  ending
}

fn main() -> u8 {
  options = cli.read<Options>("bundle-the-bills") catch e { return cli.report(e) }
  var app = App.new(options.session else u32(1 + Random.below(random_sessions)))
  app.open(:help)
  ending = run_on_screen(edit app) catch e {
    return io.report(1, "bundle-the-bills: can't use the terminal: {e}")
  }

  match ending {
    :quit => 0
    :interrupted => 130  // as a shell reports Ctrl-C
  }
}
