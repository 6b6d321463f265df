// These tests run the real main on a fake terminal. Time is simulated, so waiting takes no time.
import sockets { FakeSignals }
import system { FakeEnv, FakeLog, FakeStdin, FakeStdout }
import unix { FakeTerminal }
import extra/tui

with Env = FakeEnv.new(),
  Log = FakeLog.new(),
  Signals = FakeSignals.new(),
  Stdin = FakeStdin { input: [], stays_open: true },
  Stdout, Console = FakeStdout.new(),
  Terminal = FakeTerminal.new()

test "q quits, and the terminal is put back" {
  // If the q were lost, the program would rightly keep running.
  run_as_written()
  Stdin.after(1s, "+")
  Stdin.after(2s, "q")
  expect main() == 0 and Terminal.mode is :normal
  expect Stdout.out.contains("BUNDLE THE BILLS")
}

test "Esc and a key straight after it are two keys" {
  run_as_written()
  Stdin.after(1s, "\x1bSc")
  Stdin.after(2s, "qy")
  expect main() == 0 and Stdout.out.contains("This draft wins!")
}

test "once a draft has changed, q asks, and y quits" {
  run_as_written()
  Stdin.after(1s, "\r1q")
  Stdin.after(2s, "y")
  expect main() == 0 and Terminal.mode is :normal
  expect Stdout.out.contains("Quit and lose every draft?")
}

test "Ctrl-C isn't a success, and never asks" {
  run_as_written()
  Stdin.after(1s, each("", "\r1u", "\r1uq"))
  Stdin.after(2s, "\x03")
  expect main() == 130
}

test "the terminal is put back after SIGTERM" {
  run_as_written()  // If the signal were lost, the program would rightly keep running.
  Stdin.after(500ms, each("", "\r1", "\r1q"))
  Signals.after(1s, :term)
  _ = main()
  expect Terminal.mode is :normal and Signals.exit_signal == :term
}

test "it says so if there's no terminal" {
  Terminal.attached = false
  expect main() == 1 and Log.lines.any(line => line.contains("can't use the terminal"))
}

test "a session's number deals that session, which opens with the rules" {
  run_as_written()
  number = each("0", "3", "4294967295")
  Env.arguments = [number]
  Stdin.after(1s, "q")
  expect main() == 0 and Stdout.out.contains("To win")
  expect Stdout.out.contains("BILLS #{number} ") or Stdout.out.contains("BILLS #{number}\x1b")
}

test "a number that's out of range is refused, and not wrapped" {
  run_as_written()
  Env.arguments = [each("-1", "4294967296", "three")]
  expect main() == 2 and not Stdout.out.contains("BUNDLE THE BILLS")
}

test "with no number, the session varies" {
  run_as_written()
  var outputs = Set<List<u8>>()
  for _ in 0..3 {
    Stdout.out.clear()
    Stdin.after(1s, "q")
    expect main() == 0
    _ = outputs.add(Stdout.out)
  }

  expect outputs.size == 3
}

test "the game fills its window, up to 1000 columns and 1000 rows" {
  run_as_written()
  side = each(80, 999, 1000, 1001, 65535)
  (columns, rows) = each((side, 24), (80, side))
  if each(false, true) {
    Terminal.after(1s, columns, rows)
    Signals.after(1s, :winch)
  } else {
    Terminal.columns = columns
    Terminal.rows = rows
  }

  Stdin.after(2s, "q")
  expect main() == 0

  // Replay all but the leaving of the screen, on a terminal with room for one column and row too
  // many.
  var screen = tui.Pane.new(min(columns, 1001), min(rows, 1001), 0)
  _ = screen.push(Stdout.out.cut_bytes("\x1b[?1049l").0)
  frame = screen.frame(0)
  title_bar = frame.runs()[0].filter(run => run.style.reverse).map(run => run.text).join("")
  expect title_bar.size == min(columns, 1000) and title_bar.contains("Spent")
  expect frame.text().lines().find_where(line => line.contains("q quit")) == min(rows, 1000) - 1
}
