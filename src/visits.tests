// Goes from one session to another with n and p.
import ./agenda { blank_draft }
import ./player { Game }
import ./samples { near_miss, win_with_41, written }

test "n starts the next session after the vote, and not before it" {
  (number, keys, next) = each((7, "1c\rn", 8), (7, "1n", 7), (4294967295, "\rn", 0))
  var game = Game(u32(number), blank_draft)
  _ = game.press(keys)
  expect game.app.number == next
}

test "p does nothing on the help or the drafting screen" {
  var game = Game(3, blank_draft)
  _ = game.press(each("?", "", "1w"))
  before = game.app
  _ = game.press("p")
  expect game.app == before
}

test "p on the results opens the session before, though it hasn't been played" {
  var game = Game(3, blank_draft)
  expect game.press("\rp").title_bar().starts_with("BUNDLE THE BILLS #2 Score 0/40 ")
  expect game.app.work.draft == blank_draft and game.app.visit.screen == :drafting
  expect game.press("\r").best_scores() == "Best so far: none. Best possible: 43."
}

test "before session 0 comes the last, and n leads back from it" {
  var game = Game(0, blank_draft)
  expect game.press("3\rp").title_bar().starts_with("BUNDLE THE BILLS #4294967295 ")
  expect game.app.work.draft == blank_draft
  expect game.press("\r").best_scores() == "Best so far: none. Best possible: 48."
  expect game.press("n").title_bar().starts_with("BUNDLE THE BILLS #0 ")
  expect game.app.work.draft == written("3 0 0 0 0 0 0 0 0")
}

test "each session keeps its own draft, and opens at the top left with nothing to undo" {
  var game = Game(2, near_miss)
  expect game.press("jjll\rn").title_bar().starts_with("BUNDLE THE BILLS #3 ")
  expect game.app.work.draft == blank_draft

  var page = game.press("2\rp")
  expect page.title_bar().starts_with("BUNDLE THE BILLS #2 Score 41/40 ")
    and game.app.work.draft == near_miss
  expect page.clause_line(0).starts_with("> Airships") and page.has_cursor_at(0, 0)
  before = game.app
  _ = game.press("u")
  expect game.app == before

  page = game.press("\rn")
  expect game.app.number == 3 and game.app.work.draft == written("2 0 0 0 0 0 0 0 0")
  expect page.clause_line(0).starts_with("> Apiaries") and page.has_cursor_at(0, 0)
}

test "a win is still mine when I come back, and b and the whip remember it" {
  var game = Game(2, win_with_41)
  expect game.press("\rn\r").best_scores() == "Best so far: none. Best possible: 49."
  expect game.press("p").status_line()
    == "This draft wins! Press Enter to call the vote, or try for a higher score."
  expect game.app.work.draft == win_with_41
  page = game.press("\r")
  expect page.headline() == "You win! 8 of 9 promises kept, for 41 points, with no clues."
  expect page.best_scores() == "Best so far: 41. Best possible: 43."

  shelved = written("0 3+ 2 1 1++ 3 3++ 3++ 1++")
  expect game.press("\r0\rn\rn").title_bar().starts_with("BUNDLE THE BILLS #4 ")
  _ = game.press("\rp\rp")
  expect game.app.number == 2 and game.app.work.draft == shelved
  expect game.press("w").status_line()
    == "Whip: 3 changes would win with 43. Look at the Airships, or press W."
  _ = game.press("b")
  expect game.app.work.draft == win_with_41
  _ = game.press("u")
  expect game.app.work.draft == shelved
}

test "funding on the shelf is kept" {
  var game = Game(2, blank_draft)
  airships = game.press("++\rp\rn").facts().promises[0]
  expect airships.title == "Airships" and airships.bill is none and airships.cost == 9
  _ = game.press("1")
  expect game.app.work.draft == written("1++ 0 0 0 0 0 0 0 0")
}

test "a session is still there after three hundred others" {
  var game = Game(2, win_with_41)
  for _ in 0..300 { _ = game.press("\rn") }
  expect game.app.number == 302
  for _ in 0..300 { _ = game.press("\rp") }
  expect game.app.number == 2 and game.app.work.draft == win_with_41
  expect game.press("\r").best_scores() == "Best so far: 41. Best possible: 43."
}

test "leaving and coming back hides no clue or tip" {
  (keys, headline) = each(
    ("Sc", "You win! 9 of 9 promises kept, for 42 points, with 9 clues."),
    ("S\r", "You win! 8 of 9 promises kept, for 41 points, with 9 clues."),
    ("Scu", "You win! 8 of 9 promises kept, for 41 points, with 9 clues."),
    ("cuw", "You win! 8 of 9 promises kept, for 41 points, with 1 clue and 1 tip."),
  )
  var game = Game(2, win_with_41)
  expect game.press(keys + each("\rn\rp\r", "\rp\rn\r")).headline() == headline
}

test "clues and tips stay in their own session" {
  var game = Game(2, win_with_41)
  expect game.press("\rnwScW\rp\r").headline()
    == "You win! 8 of 9 promises kept, for 41 points, with no clues."
}

test "after coming back, a clue that I've seen and advice on the same draft are still free" {
  (keys, clues, tips) = each(("w\rn\rpw", 0, 1), ("w1\rn\rpw", 0, 2), ("c\rn\rpcjc", 2, 0))
  var game = Game(3, blank_draft)
  _ = game.press(keys)
  expect game.app.work.clue_count() == clues and game.app.work.tips == tips
}

test "the whip's goal is for the session that I'm in, though both tables are blank" {
  var game = Game(2, blank_draft)
  first = "Whip: 7 changes would win with 40. Look at the Bathhouses, or press W."
  expect game.press("w").status_line() == first
  expect game.press("\rnw").status_line()
    == "Whip: 8 changes would win with 48. Look at the Apiaries, or press W."
  expect game.press("\rpw").status_line() == first
  expect game.press("WWWWWWW\r").headline()
    == "You win! 7 of 9 promises kept, for 40 points, with 7 tips."
  expect game.app.work.draft == written("0 2+ 0 1 1++ 1++ 2++ 3++ 1++")
}

test "a look at the last session's solution counts there, and not in session 0" {
  var game = Game(4294967295, blank_draft)
  expect game.press("S").headline()
    == "The clerk saves the day: 9 of 9 promises kept, for 46 points."
  expect game.press("n").title_bar().starts_with("BUNDLE THE BILLS #0 ")
  expect game.press("WWWWWWWW\r").headline()
    == "You win! 8 of 9 promises kept, for 50 points, with 8 tips."
  expect game.app.work.draft == written("2 0 1 1++ 1++ 2++ 1 3++ 2++")

  _ = game.press("p")
  expect game.app.work.draft == blank_draft
  expect game.press("WWWWWWWW\r").headline()
    == "You win! 8 of 9 promises kept, for 47 points, with 9 clues and 8 tips."
  expect game.app.work.draft == written("2++ 1 1++ 3 3++ 1+ 3++ 0 1++")
}
