// Presses q, and answers the question that it asks.
import ./agenda { blank_draft }
import ./player { Game }
import ./samples { written }

test "a slip on q doesn't lose the draft in a session that I've left" {
  var game = Game(2, blank_draft)
  _ = game.press("1\rnq")
  expect not game.has_quit()
  _ = game.press("n\rp")
  expect game.app.number == 2 and game.app.draft == written("1 0 0 0 0 0 0 0 0")
}
