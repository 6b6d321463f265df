// Plays the built program, PROGRAM, on the largest window that a terminal can report, and checks
// that it draws just what it does at 1000 by 1000.
import exec
import net
import settings
import tasks

// Reads until the program has drawn `text`, and returns what it read.
fn read_until(terminal: net.Conn, text: Str) -> List<u8> {
  var drawn = List<u8>()
  while not drawn.contains(text) {
    output = tasks.limit_waits(5s, () => terminal.next()) catch _ { none }
    drawn.extend(output else panic("it didn't draw {text}"))
  }

  drawn
}

// Visits each screen in a square window, quits, and returns all that was drawn. If `is_resized`,
// the window is 80 by 24 at first.
fn play(side: Int, is_resized: Bool) -> List<u8> {
  program = settings.program("PROGRAM") else panic("PROGRAM isn't set")
  options = exec.Start {
    input: :terminal,
    output: :terminal,
    rows: if is_resized { 24 } else { side },
    columns: if is_resized { 80 } else { side },
    input_permit: exec.any_input(),
  }

  :started(child) = exec.start("{program} 2", options) else panic("it didn't start")
  terminal = Exec.stream(child, :input) else panic("it has no terminal")
  var drawn = read_until(terminal, "To win")
  if is_resized {
    if Exec.resize(terminal, side, side) is not :done { panic("it wasn't resized") }
    drawn += read_until(terminal, "To win")
  }

  for (key, text) in [("\r", "Faction"), ("\r", "Not yet"), ("S", "clerk")] {
    terminal.add(key.bytes)
    drawn += read_until(terminal, text)
  }

  terminal.add("q".bytes)
  while tasks.limit_waits(5s, () => terminal.next()) is some(output) { drawn.extend(output) }
  if not exec.wait_for_end(child) is :exited(0) { panic("it didn't end cleanly") }
  drawn
}

fn main() {
  for is_resized in [false, true] {
    if play(65535, is_resized) != play(1000, is_resized) {
      panic("it drew something else than at 1000 by 1000")
    }
  }
}
