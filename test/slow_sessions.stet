// Times the built program in the sessions that are hardest for the whip, and on a long
// walk through others. Starting and every key have to take under a second.
import ./harness { Game, slow_sessions, with_timed_game }

const walk_length = 1000

fn ask_the_whip(edit game: Game, number: Int) {
  game.expect_quickly("\rw", "or press W.")

  // With everything in one bill, the nearest win is far away and few drafts can be ruled out.
  game.expect_quickly("k".repeat(8) + "1j".repeat(9), "> I")
  game.expect_quickly("W", "to go.")
  game.expect_quickly("\rn", "#{number + 1} ")
  game.expect_quickly("\rp", "#{number} ")
}

// Leaves a win in session 2, and finds it there after going a long way on and back.
fn walk(edit game: Game) {
  game.expect_quickly("\rSc", "This draft wins!")
  for number in 2..2 + walk_length { game.expect_quickly("\rn", "#{number + 1} ") }
  for number in reverse 2..2 + walk_length { game.expect_quickly("\rp", "#{number} ") }

  game.expect_quickly("\r", "You win! 9 of 9 promises kept, for 42 points, with 9 clues.")
  game.expect_quickly("", "Best so far: 42.")
}

fn main() {
  for number in slow_sessions {
    with_timed_game(number, (edit game) => ask_the_whip(edit game, number))
  }

  with_timed_game(2, (edit game) => walk(edit game))
}
