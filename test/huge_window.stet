// Plays the built program on the largest window that a terminal can report, and checks that it
// draws just what it does at 1000 by 1000.
import ./harness { Game }

// Visits each screen in a square window, quits, and returns all that was drawn. If `is_resized`,
// the window is 80 by 24 at first.
fn play(side: Int, is_resized: Bool) -> List<u8> {
  (columns, rows) = if is_resized { (80, 24) } else { (side, side) }
  var game = Game.start(2, columns, rows, patience: 5s)
  game.wait_for_output("To win")
  if is_resized {
    game.resize(side, side)
    game.wait_for_output("To win")
  }

  for (key, text) in [("\r", "Faction"), ("\r", "Not yet"), ("S", "clerk")] {
    game.press(key)
    game.wait_for_output(text)
  }

  game.quit("q")
  game.drawn
}

fn main() {
  for is_resized in [false, true] {
    if play(65535, is_resized) != play(1000, is_resized) {
      panic("it drew something else than at 1000 by 1000")
    }
  }
}
