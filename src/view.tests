// Presses the keys for drafting, and draws the screens in windows of every size.
import ./agenda { blank_draft }
import ./player { Game, title_row }
import ./samples { written }

test "a digit moves a clause to that bill, and the cursor with it, and 0 shelves it" {
  (keys, draft, bill) = each(("j13", "0 3", 2), ("2+0", "0+", 1))
  var game = Game(7, blank_draft)
  _ = game.press(keys)
  expect game.app.work.draft == written(draft) and game.app.visit.bill == bill
}

test "Space puts a clause under the cursor, or takes it out" {
  (keys, draft) = each(("\x1b[B\x1b[C ", "0 2"), ("1l ", "2"), ("  ", "0"))
  var game = Game(7, blank_draft)
  _ = game.press(keys)
  expect game.app.work.draft == written(draft)
}

test "funding stops at its ends" {
  (keys, draft) = each(("+++", "0++"), ("+--", "0"))
  var game = Game(7, blank_draft)
  _ = game.press(keys)
  expect game.app.work.draft == written(draft)
}

test "so does the cursor" {
  (keys, clause, bill) = each(("kh", 0, 0), ("jl".repeat(12), 8, 2))
  var game = Game(7, blank_draft)
  _ = game.press(keys)
  expect game.app.visit.clause == clause and game.app.visit.bill == bill
}

test "a small window says what it needs, and takes no moves" {
  var game = Game(7, blank_draft, size: each((79, 24), (80, 23)))
  page = game.press("1")
  expect page.whole.contains("needs 80 columns") and page.shows("press q to quit")
  expect game.app.work.draft == blank_draft
}

test "a screen of any size can be drawn" (columns: u8, rows: u8) {
  _ = Game(7, blank_draft, size: (Int(columns), Int(rows))).press("1")
}

test "a larger window cuts nothing off" (number: u32, wider: u8, taller: u8) {
  size = (min_columns + wider / 2, min_rows + taller / 8)
  page = Game(number, blank_draft, size).press("S" + each("", "c", "c\r", "c?"))
  expect page.whole.contains("q quit") and not page.whole.contains("…")
}

test "the preferences, the votes and their reasons follow each key" {
  var game = Game(7, blank_draft)
  expect game.press("").verdict() == "Bill I is empty"
  expect game.press("jjj3").clause_line(3) == "> Dentists · · [ $ ] 2 3 +1 -1 +1 veto · law"
  page = game.press("++")
  expect page.clause_line(3) == "> Dentists · · [$$$] 6 5 +3 -3 +3 veto · law"
  expect page.shows(each("✓+3 Dentists +3", "✗-3 Dentists -3", "veto refuses Dentists"))
  expect page.title_bar().ends_with("Score 5/42 Majorities 1/3 Spent 6/40")
}

test "only a draft that could be beaten is told to try for a higher score" {
  expect Game(7, blank_draft).press("Sc").whole.contains("This draft wins!")
  expect Game(2, blank_draft)
    .press("Sc").whole
    .contains("This draft wins! Press Enter to call the vote, or try for a higher score.")
  expect Game(19, blank_draft)
    .press("Sc").whole
    .contains("This draft wins, and no draft scores more! Press Enter to call the vote.")
}

test "no keys make anything overflow the smallest screen" (number: u32, choices: List<u8>) {
  var game = Game(number, blank_draft, size: (min_columns, min_rows))
  for choice in choices { expect not game.press_any(choice).whole.contains("…") }
}

test "the title bar is one solid band" {
  expect Game(7, blank_draft).press("").runs[title_row].all(run => run.style.reverse)
}

test "the example in README.md plays as it's shown" {
  var game = Game(3, blank_draft)
  votes = """
      Faction   Seats   I   II   III   Their reasons on Bill I
      Toads       34   ✓+2   ·    ·    Apiaries +2
      Boots       22   ✓+1   ·    ·    Apiaries +1
      Hats        17   ✗ 0   ·    ·    nothing in it for them
      Wigs        14   ✗-1   ·    ·    Apiaries -1
      Plows       12   veto  ·    ·    refuses Apiaries
      Ayes (need 50)   ✓56  ✗ 0  ✗ 0   Bill I passes, 56 to 43

     Apiaries (lean): takes effect, costs 2 and scores 5.
    """
  expect game.press("?\r1").whole.contains(votes)
  expect game.press("+w").status_line()
    == "Whip: 7 changes would win with 48. Look at the Bathhouses, or press W."
  expect game.press("WWWWWWW\r").headline()
    == "You win! 8 of 9 promises kept, for 48 points, with 7 tips."
}
