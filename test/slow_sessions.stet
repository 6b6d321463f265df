// Times the built program, PROGRAM, in the sessions that are hardest for the whip, and on a long
// walk through others. Starting and every key have to take under a second.
import net
import extra/tui
import ./timing { expect_quickly, slow_sessions, with_game }

const walk_length = 1000

fn ask_the_whip(terminal: net.Conn, edit screen: tui.Pane, number: Int) {
  expect_quickly(terminal, edit screen, "\rw", "or press W.")

  // With everything in one bill, the nearest win is far away and few drafts can be ruled out.
  expect_quickly(terminal, edit screen, "k".repeat(8) + "1j".repeat(9), "> I")
  expect_quickly(terminal, edit screen, "W", "to go.")
  expect_quickly(terminal, edit screen, "\rn", "#{number + 1} ")
  expect_quickly(terminal, edit screen, "\rp", "#{number} ")
}

// Leaves a win in session 2, and finds it there after going a long way on and back.
fn walk(terminal: net.Conn, edit screen: tui.Pane) {
  expect_quickly(terminal, edit screen, "\rSc", "This draft wins!")
  for number in 2..2 + walk_length {
    expect_quickly(terminal, edit screen, "\rn", "#{number + 1} ")
  }

  for number in reverse 2..2 + walk_length {
    expect_quickly(terminal, edit screen, "\rp", "#{number} ")
  }

  expect_quickly(
    terminal,
    edit screen,
    "\r",
    "You win! 9 of 9 promises kept, for 42 points, with 9 clues.",
  )
  expect_quickly(terminal, edit screen, "", "Best so far: 42.")
}

fn main() {
  for number in slow_sessions {
    with_game(number, (terminal, edit screen) => ask_the_whip(terminal, edit screen, number))
  }

  with_game(2, (terminal, edit screen) => walk(terminal, edit screen))
}
