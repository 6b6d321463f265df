// Times the built program, PROGRAM, in the sessions that are hardest for the whip, and on a long
// walk through others. Starting and every key have to take under a second.
import exec
import net
import settings
import tasks
import extra/tui

// Session 75 has eleven million wins. The others were the slowest in a survey of the sessions.
const sessions = [75, 12169, 12784, 346695, 454555, 1656301, 1662639]

const walk_length = 1000

// Sends the keys, and waits for the screen to show `text`.
fn expect_quickly(terminal: net.Conn, edit screen: tui.Pane, keys: Str, text: Str) {
  start = Clock.monotonic()
  terminal.add(keys.bytes)
  while not screen.frame(0).text().contains(text) {
    output = tasks.limit_waits(10s, () => terminal.next()) catch _ { none }
    _ = screen.push(output else panic("it didn't show {text}, but {screen.frame(0).text()}"))
  }

  time = Clock.monotonic() - start
  if time >= 1s {
    panic("it took {time} to show {text}, in {screen.frame(0).text()}")
  }
}

// Starts the game in that session, plays it as `play` does, and quits.
fn with_game<E>(number: Int, play: fn(net.Conn, edit tui.Pane) fails E) {
  program = settings.program("PROGRAM") else panic("PROGRAM isn't set")
  options = exec.Start {
    input: :terminal,
    output: :terminal,
    rows: 24,
    columns: 80,
    input_permit: exec.any_input(),
  }

  :started(child) = exec.start("{program} {number}", options) else panic("it didn't start")
  terminal = Exec.stream(child, :input) else panic("it has no terminal")
  var screen = tui.Pane.new(80, 24, 0)
  expect_quickly(terminal, edit screen, "", "To win")
  play(terminal, edit screen)
  terminal.add("qy".bytes)

  // Read to the end, since it can't end while the terminal's buffer is full.
  while tasks.limit_waits(10s, () => terminal.next()) is not none {}
  if not exec.wait_for_end(child) is :exited(0) { panic("it didn't end cleanly") }
}

fn ask_the_whip(terminal: net.Conn, edit screen: tui.Pane, number: Int) {
  expect_quickly(terminal, edit screen, "\rw", "or press W.")

  // With everything in one bill, the nearest win is far away and few drafts can be ruled out.
  expect_quickly(terminal, edit screen, "k".repeat(8) + "1j".repeat(9), "> I")
  expect_quickly(terminal, edit screen, "W", "to go.")
  expect_quickly(terminal, edit screen, "\rn", "#{number + 1} ")
  expect_quickly(terminal, edit screen, "\rp", "#{number} ")
}

// Leaves a win in session 2, and finds it there after going a long way on and back.
fn walk(terminal: net.Conn, edit screen: tui.Pane) {
  expect_quickly(terminal, edit screen, "\rSc", "This draft wins!")
  for number in 2..2 + walk_length {
    expect_quickly(terminal, edit screen, "\rn", "#{number + 1} ")
  }

  for number in reverse 2..2 + walk_length {
    expect_quickly(terminal, edit screen, "\rp", "#{number} ")
  }

  expect_quickly(
    terminal,
    edit screen,
    "\r",
    "You win! 9 of 9 promises kept, for 42 points, with 9 clues.",
  )
  expect_quickly(terminal, edit screen, "", "Best so far: 42.")
}

fn main() {
  for number in sessions {
    with_game(number, (terminal, edit screen) => ask_the_whip(terminal, edit screen, number))
  }

  with_game(2, (terminal, edit screen) => walk(terminal, edit screen))
}
