// Holds keys down in the built program, PROGRAM. The next key has to be answered within a second.
import net
import tasks
import extra/tui
import ./timing { expect_quickly, slow_sessions, with_game }

const repeats = 60
const time_held = 2s

// Sends the key at a steady rate, whether or not the game keeps up, and reads what it draws.
fn hold(terminal: net.Conn, edit screen: tui.Pane, key: Str) {
  start = Clock.monotonic()
  for repeat in 1..=repeats {
    due = start + time_held * repeat / repeats
    while Clock.monotonic() < due {
      output = tasks.limit_waits(due - Clock.monotonic(), () => terminal.next()) catch _ { none }
      if output is some(bytes) { _ = screen.push(bytes) }
    }

    terminal.add(key.bytes)
  }
}

// This is the draft for which the whip's search is the slowest that's known, in session 1656301.
fn hold_on_the_worst_draft(terminal: net.Conn, edit screen: tui.Pane) {
  expect_quickly(terminal, edit screen, "\r2j1j3j+j1j3+j++j1+j1+", "> I")
  hold(terminal, edit screen, "w")
  advice = "Whip: 9 changes would win with 51. Look at the Aqueducts, or press W."
  expect_quickly(terminal, edit screen, "", advice)
  expect_quickly(terminal, edit screen, "?", "To win")
  expect_quickly(terminal, edit screen, "\r", "Faction")
  hold(terminal, edit screen, "W")
  headline = "You win! 9 of 9 promises kept, for 51 points, with 9 tips."
  expect_quickly(terminal, edit screen, "\r", headline)
}

// With everything in one bill, the nearest win is far away and few drafts can be ruled out.
fn hold_on_one_bill(terminal: net.Conn, edit screen: tui.Pane) {
  expect_quickly(terminal, edit screen, "\r" + "1j".repeat(9), "> I")
  for key in ["w", "W"] {
    hold(terminal, edit screen, key)
    expect_quickly(terminal, edit screen, "?", "To win")
    expect_quickly(terminal, edit screen, "\r", "Faction")
  }
}

fn main() {
  for number in slow_sessions {
    with_game(number, (terminal, edit screen) => hold_on_one_bill(terminal, edit screen))
  }

  with_game(1656301, (terminal, edit screen) => hold_on_the_worst_draft(terminal, edit screen))
}
