// Looks at the clerk's solution with S, and copies it with c.
import ./agenda { Draft, blank_draft }
import ./moves { Look }
import ./player { Game, bottom_row, first_floor_row, title_row }
import ./samples { clerks_draft, win_with_41, win_with_43, written }

test "S shows the solution's results, over my own best so far" {
  var game = Game(2, win_with_41)
  page = game.press(each("S", "\rS"))
  expect page.title_bar() == "BUNDLE THE BILLS #2 Score 42/40 Majorities 3/3 Spent 28/28"
  expect page.headline() == "The clerk saves the day: 9 of 9 promises kept, for 42 points."
  expect page.best_scores() == "Best so far: 41. Best possible: 43."
  expect page.counts() == "51-48 62-37 70-29"
  expect page.bottom_line()
    == "Enter keep drafting  c copy to my table  n next session  p previous  q quit"
}

test "the solution is drawn as the results of that draft are" (number: u32, draft: Draft) {
  var game = Game(number, draft), twin = Game(number, game.app.puzzle.solution)
  (shown, voted) = (game.press("S"), twin.press("\r"))
  expect shown.runs[title_row] == voted.runs[title_row]
  expect shown.runs[first_floor_row..bottom_row] == voted.runs[first_floor_row..bottom_row]
}

test "Enter, Space, Esc, n and p do there what they do on the results" {
  key = each("\r", " ", "\x1b", "n\rp", "p\rn")
  var game = Game(2, win_with_41), twin = Game(2, win_with_41)
  expect game.press("jlS" + key).runs == twin.press("jl\r" + key).runs
}

test "other keys do nothing there" {
  var game = Game(19, blank_draft)
  page = game.press("WS")
  expect page.title_bar().contains("Score 51/49")
  expect page.best_scores() == "Best so far: none. Best possible: 51."
  before = game.app
  _ = game.press(each("2", "u", "W", "S", "w", "b", "0", "+", "j", "\x1b[C", "?", "y"))
  expect game.app == before and before.work.draft == written("1 0 0 0 0 0 0 0 0")
}

test "c copies the solution as one move, which counts toward the best so far" {
  var game = Game(2, win_with_41)
  _ = game.press("\rSn\rpjjl\rSc")
  expect game.app.visit.screen == :drafting and game.app.work.draft == clerks_draft
  expect game.app.visit.clause == 2 and game.app.visit.bill == 1
  expect game.press("\r").best_scores() == "Best so far: 42. Best possible: 43."
  _ = game.press("\ru")
  expect game.app.work.draft == win_with_41
  _ = game.press("b")
  expect game.app.work.draft == clerks_draft
}

test "a second copy is no move, so one u takes both back" {
  var game = Game(2, blank_draft)
  page = game.press("ScScu\r")
  expect game.app.work.draft == blank_draft and page.headline().starts_with("Not yet")
  expect page.best_scores() == "Best so far: 42. Best possible: 43."
}

test "a copy doesn't replace a better win of mine as the best so far" {
  var game = Game(2, win_with_43)
  page = game.press(each("S", "\rS"))
  expect page.headline() == "The clerk saves the day: 9 of 9 promises kept, for 42 points."
  expect page.best_scores() == "Best so far: 43. Best possible: 43."
  expect game.press("cw").status_line() == "Whip: 43 is the best possible."
  expect game.press("b\r").headline()
    == "You win! 9 of 9 promises kept, for 43 points, with 9 clues."
  expect game.app.work.draft == win_with_43
}

test "my win is still in the table after I've looked at the solution, left and come back" {
  var game = Game(2, win_with_41)
  _ = game.press("\rSn\rp")
  expect game.app.number == 2 and game.app.work.draft == win_with_41
  page = game.press("\r")
  expect page.headline() == "You win! 8 of 9 promises kept, for 41 points, with 9 clues."
  expect page.best_scores() == "Best so far: 41. Best possible: 43."
}

test "after a slip from W to S, the whip still leads to a win" {
  var game = Game(19, blank_draft)
  _ = game.press("WSu\x1b")
  expect game.press("w").status_line()
    == "Whip: 7 changes would win with 49. Look at the Bathhouses, or press W."
  expect game.app.work.draft == written("1 0 0 0 0 0 0 0 0")
  expect game.press("WWWWWWW\r").headline()
    == "You win! 8 of 9 promises kept, for 49 points, with 9 clues and 8 tips."
  expect game.app.work.draft == written("1 2+ 0 1+ 2 1 3++ 3++ 1++")
}

test "whatever I look at, the game goes on as if I hadn't" (
  number: u32,
  draft: Draft,
  looks: [Look; 6],
) {
  var game = Game(number, draft), twin = Game(number, draft)
  for look in looks { _ = game.press(look.key) }
  _ = game.press("\x1b")

  for key in ["w", "W", "u", "u", "b", "\rn\rp"] {
    expect game.press(key).status_line() == twin.press(key).status_line()
    expect game.app.work.draft == twin.app.work.draft and game.app.work.best == twin.app.work.best
    expect game.app.work.tips == twin.app.work.tips
  }
}
