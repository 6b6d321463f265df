// Looks at the clerk's solution with S.
import ./agenda { Draft, blank_draft }
import ./player { Game }
import ./samples { written }

// This wins session 2 with 41.
const my_win = written("2 3+ 2 1 1++ 3 3++ 3++ 1++")

test "my win is still in the table after I've looked at the solution, left and come back" {
  var game = Game(2, my_win)
  _ = game.press("\rSn\rp")
  expect game.app.number == 2 and game.app.draft == my_win
  page = game.press("\r")
  expect page.text(2) == "You win! 8 of 9 promises kept, for 41 points, with 9 clues."
  expect page.text(3) == "Best so far: 41. Best possible: 43."
}

test "after a slip from W to S, the whip still leads to a win" {
  var game = Game(19, blank_draft)
  _ = game.press("WSu\x1b")
  expect game.press("w").text(22)
    == "Whip: 7 changes would win with 49. Look at the Bathhouses, or press W."
  expect game.app.draft == written("1 0 0 0 0 0 0 0 0")
  expect game.press("WWWWWWW\r").text(2)
    == "You win! 8 of 9 promises kept, for 49 points, with 9 clues and 8 tips."
  expect game.app.draft == written("1 2+ 0 1+ 2 1 3++ 3++ 1++")
}

// The keys that show something, or close it. None is a move on any screen.
table Look | key: Str {
  solution | "S"
  help     | "?"
  enter    | "\r"
  escape   | "\x1b"
  nudge    | "w"
}

test "whatever I look at, the game goes on as if I hadn't" (
  number: u32,
  draft: Draft,
  looks: [Look; 6],
) {
  var game = Game(number, draft), twin = Game(number, draft)
  for look in looks { _ = game.press(look.key) }
  _ = game.press("\x1b")

  for key in ["w", "W", "u", "u", "b", "\rn\rp"] {
    expect game.press(key).text(22) == twin.press(key).text(22)
    expect game.app.draft == twin.app.draft and game.app.best == twin.app.best
    expect game.app.tips == twin.app.tips
  }
}
