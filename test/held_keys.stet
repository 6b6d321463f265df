// Holds keys down in the built program. The next key has to be answered within a second.
import ./harness { Game, slow_sessions, with_timed_game }

const repeats = 60
const time_held = 2s

// Sends the key at a steady rate, whether or not the game keeps up, and reads what it draws.
fn hold(edit game: Game, key: Str) {
  start = Clock.monotonic()
  for repeat in 1..=repeats {
    due = start + time_held * repeat / repeats
    while Clock.monotonic() < due {
      _ = game.read(due - Clock.monotonic()) catch _ { false }
    }

    game.press(key)
  }
}

// This is the draft for which the whip's search is the slowest that's known, in session 1656301.
fn hold_on_the_worst_draft(edit game: Game) {
  game.expect_quickly("\r2j1j3j+j1j3+j++j1+j1+", "> I")
  hold(edit game, "w")
  advice = "Whip: 9 changes would win with 51. Look at the Aqueducts, or press W."
  game.expect_quickly("", advice)
  game.expect_quickly("?", "To win")
  game.expect_quickly("\r", "Faction")
  hold(edit game, "W")
  headline = "You win! 9 of 9 promises kept, for 51 points, with 9 tips."
  game.expect_quickly("\r", headline)
}

// With everything in one bill, the nearest win is far away and few drafts can be ruled out.
fn hold_on_one_bill(edit game: Game) {
  game.expect_quickly("\r" + "1j".repeat(9), "> I")
  for key in ["w", "W"] {
    hold(edit game, key)
    game.expect_quickly("?", "To win")
    game.expect_quickly("\r", "Faction")
  }
}

fn main() {
  for number in slow_sessions {
    with_timed_game(number, (edit game) => hold_on_one_bill(edit game))
  }

  with_timed_game(1656301, (edit game) => hold_on_the_worst_draft(edit game))
}
