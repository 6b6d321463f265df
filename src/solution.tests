// Looks at the clerk's solution with S.
import ./agenda { blank_draft }
import ./player { Game }
import ./samples { written }

// This wins session 2 with 41.
const my_win = written("2 3+ 2 1 1++ 3 3++ 3++ 1++")

test "my win is still in the table after I've looked at the solution, left and come back" {
  var game = Game(2, my_win)
  _ = game.press("\rSn\rp")
  expect game.app.number == 2 and game.app.draft == my_win
  page = game.press("\r")
  expect page.text(2) == "You win! 8 of 9 promises kept, for 41 points, with 9 clues."
  expect page.text(3) == "Best so far: 41. Best possible: 43."
}

test "after a slip from W to S, the whip still leads to a win" {
  var game = Game(19, blank_draft)
  _ = game.press("WSu\x1b")
  expect game.press("w").text(22)
    == "Whip: 7 changes would win with 49. Look at the Bathhouses, or press W."
  expect game.app.draft == written("1 0 0 0 0 0 0 0 0")
  expect game.press("WWWWWWW\r").text(2)
    == "You win! 8 of 9 promises kept, for 49 points, with 9 clues and 8 tips."
  expect game.app.draft == written("1 2+ 0 1+ 2 1 3++ 3++ 1++")
}
