// Starts the built program, PROGRAM, on a terminal of its own, and times its answers to keys.
import exec
import net
import settings
import tasks
import extra/tui

// Session 75 has eleven million wins. The others were the slowest in a survey of the sessions.
pub const slow_sessions = [75, 12169, 12784, 346695, 454555, 1656301, 1662639]

// Sends the keys, and waits for the screen to show `text`.
pub fn expect_quickly(terminal: net.Conn, edit screen: tui.Pane, keys: Str, text: Str) {
  start = Clock.monotonic()
  terminal.add(keys.bytes)
  while not screen.frame(0).text().contains(text) {
    output = tasks.limit_waits(10s, () => terminal.next()) catch _ { none }
    _ = screen.push(output else panic("it didn't show {text}, but {screen.frame(0).text()}"))
  }

  time = Clock.monotonic() - start
  if time >= 1s {
    panic("it took {time} to show {text}, in {screen.frame(0).text()}")
  }
}

// Starts the game in that session, plays it as `play` does, and quits.
pub fn with_game<E>(number: Int, play: fn(net.Conn, edit tui.Pane) fails E) {
  program = settings.program("PROGRAM") else panic("PROGRAM isn't set")
  options = exec.Start {
    input: :terminal,
    output: :terminal,
    rows: 24,
    columns: 80,
    input_permit: exec.any_input(),
  }

  :started(child) = exec.start("{program} {number}", options) else panic("it didn't start")
  terminal = Exec.stream(child, :input) else panic("it has no terminal")
  var screen = tui.Pane.new(80, 24, 0)
  expect_quickly(terminal, edit screen, "", "To win")
  play(terminal, edit screen)
  terminal.add("qy".bytes)

  // Read to the end, since it can't end while the terminal's buffer is full.
  while tasks.limit_waits(10s, () => terminal.next()) is not none {}
  if not exec.wait_for_end(child) is :exited(0) { panic("it didn't end cleanly") }
}
