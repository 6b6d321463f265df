// Plays the built program, PROGRAM, on a terminal of its own.
import exec
import net
import settings
import tasks
import extra/tui

// Session 75 has eleven million wins. The others were the slowest in a survey of the sessions.
pub const slow_sessions = [75, 12169, 12784, 346695, 454555, 1656301, 1662639]

pub type Game {
  child: exec.Child,
  terminal: net.ConnId,
  // How long the program may be silent while a script waits for it.
  patience: Duration,
  // All the program's output, and an emulator that plays it, which is always 80 by 24.
  pub readonly drawn: List<u8> = [],
  screen: tui.Pane,
}

pub fn Game.start(
  number: Int,
  columns: Int = 80,
  rows: Int = 24,
  patience: Duration = 10s,
) -> Game {
  program = settings.program("PROGRAM") else panic("PROGRAM isn't set")
  options = exec.Start {
    input: :terminal,
    output: :terminal,
    rows,
    columns,
    input_permit: exec.any_input(),
  }

  :started(child) = exec.start("{program} {number}", options) else panic("it didn't start")
  terminal = Exec.stream(child, :input) else panic("it has no terminal")
  Game { child, terminal, patience, screen: tui.Pane.new(80, 24, 0) }
}

pub fn Game.press(edit self, keys: Str) { @terminal.add(keys.bytes) }

pub fn Game.resize(edit self, columns: Int, rows: Int) {
  if Exec.resize(@terminal, rows, columns) is not :done { panic("it wasn't resized") }
}

// Reads the next piece of output, and fails if none comes in time. Returns false at the end.
pub fn Game.read(edit self, limit: Duration) -> Bool {
  output = tasks.limit_waits(limit, () => @terminal.next()) else return false
  @drawn.extend(output)
  _ = @screen.push(output)
  true
}

// Waits until the screen shows `text`, which it may do already.
pub fn Game.wait_for(edit self, text: Str) {
  while not @screen_text().contains(text) { @read_toward(text) }
}

// Waits until the program draws `text` anew. This works in a window of any size.
pub fn Game.wait_for_output(edit self, text: Str) {
  start = @drawn.size
  while not @drawn[start..].contains(text) { @read_toward(text) }
}

fn Game.read_toward(edit self, text: Str) {
  has_output = @read(@patience) catch _ { false }
  if not has_output { panic("it didn't show {text}, but {@screen_text()}") }
}

fn Game.screen_text(self) -> Text { @screen.frame(0).text() }

// Presses the keys, and gives the screen a second to show `text`.
pub fn Game.expect_quickly(edit self, keys: Str, text: Str) {
  start = Clock.monotonic()
  @press(keys)
  @wait_for(text)
  time = Clock.monotonic() - start
  if time >= 1s { panic("it took {time} to show {text}, in {@screen_text()}") }
}

// Presses the keys, which have to end the program cleanly.
pub fn Game.quit(edit self, keys: Str) {
  @press(keys)

  // Read to the end, since it can't end while the terminal's buffer is full.
  while @read(@patience) {}
  if not exec.wait_for_end(@child) is :exited(0) { panic("it didn't end cleanly") }
}

// Starts the game in that session, which has to take under a second, plays it and quits.
pub fn with_timed_game<E>(number: Int, play: fn(edit Game) fails E) {
  var game = Game.start(number)
  game.expect_quickly("", "To win")
  play(edit game)
  game.quit("qy")
}
