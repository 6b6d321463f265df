// Presses the keys for drafting, and draws the screens in windows of every size.
import ./agenda { blank_draft }
import ./generator
import ./player { Game, title_row }
import ./samples { written }

test "a digit moves a clause to that bill, and the cursor with it, and 0 shelves it" {
  (keys, draft, bill) = each(("j13", "0 3", 2), ("2+0", "0+", 1))
  var game = Game(7, blank_draft)
  _ = game.press(keys)
  expect game.app.work.draft == written(draft) and game.app.visit.bill == bill
}

test "Space puts a clause under the cursor, or takes it out" {
  (keys, draft) = each(("\x1b[B\x1b[C ", "0 2"), ("1l ", "2"), ("  ", "0"))
  var game = Game(7, blank_draft)
  _ = game.press(keys)
  expect game.app.work.draft == written(draft)
}

test "funding stops at its ends" {
  (keys, draft) = each(("+++", "0++"), ("+--", "0"))
  var game = Game(7, blank_draft)
  _ = game.press(keys)
  expect game.app.work.draft == written(draft)
}

test "so does the cursor" {
  (keys, clause, bill) = each(("kh", 0, 0), ("jl".repeat(12), 8, 2))
  var game = Game(7, blank_draft)
  _ = game.press(keys)
  expect game.app.visit.clause == clause and game.app.visit.bill == bill
}

test "a small window says what it needs, and takes no moves" {
  var game = Game(7, blank_draft, size: each((79, 24), (80, 23)))
  page = game.press("1")
  expect page.whole.contains("needs 80 columns") and page.shows("press q to quit")
  expect game.app.work.draft == blank_draft
}

test "before any draft has changed, q quits from every screen, and from a small window" {
  (keys, size) =
    each(("", (80, 24)), ("?", (80, 24)), ("\r", (80, 24)), ("S", (80, 24)), ("", (40, 10)))
  var game = Game(7, blank_draft, size)
  _ = game.press(keys)
  expect not game.has_quit()
  _ = game.press("q")
  expect game.has_quit()
}

test "a screen of any size can be drawn" (columns: u8, rows: u8) {
  _ = Game(7, blank_draft, size: (Int(columns), Int(rows))).press("1")
}

test "a larger window cuts nothing off" (number: u32, wider: u8, taller: u8) {
  size = (min_columns + wider / 2, min_rows + taller / 8)
  page = Game(number, blank_draft, size).press("S" + each("", "c", "c\r", "c?"))
  expect page.whole.contains("q quit") and not page.whole.contains("…")
}

test "a wider window spells out the reasons that were initials" {
  expect Game(11, blank_draft).press("Scll").whole.contains("A+1 D+2 E-4 F+2 I+2")
  expect Game(11, blank_draft, size: (100, 24))
    .press("Scll").whole
    .contains("Airships +1, Dikes +2, Elm Groves -4, Fountains +2, Inns +2")
}

test "the preferences, the votes and their reasons follow each key" {
  var game = Game(7, blank_draft)
  expect game.press("").verdict() == "Bill I is empty"
  expect game.press("jjj3").clause_line(3) == "> Dentists · · [ $ ] 2 3 +1 -1 +1 veto · law"
  page = game.press("++")
  expect page.clause_line(3) == "> Dentists · · [$$$] 6 5 +3 -3 +3 veto · law"
  expect page.shows(each("✓+3 Dentists +3", "✗-3 Dentists -3", "veto refuses Dentists"))
  expect page.title_bar().ends_with("Score 5/42 Majorities 1/3 Spent 6/40")
}

test "a line explains the fate of the clause under the cursor" {
  (keys, line) = each(
    ("", "Apiaries (lean): in no bill yet."),
    ("1", "Apiaries (lean): its bill has no majority."),
    ("jjj3++", "Dentists (lavish): takes effect, costs 6 and scores 5."),
    ("jjjj2", "Eel Farms (lean): has no effect. An earlier bill must enact Foghorns."),
  )
  expect Game(7, blank_draft).press(keys).status_line() == line
}

test "undo takes back one change at a time, and skips keys that changed nothing" {
  (keys, draft) = each(("1+++1u", "1+"), ("1j2Scu", "1 2"), ("1uuu", "0"))
  var game = Game(7, blank_draft)
  _ = game.press(keys)
  expect game.app.work.draft == written(draft)
}

test "a clue is counted once for each clause, even if it's undone" {
  var game = Game(7, blank_draft)
  _ = game.press("ccjcuu")
  expect game.app.work.clue_count() == 2
}

test "a clue for every clause gives the same draft as a copy of the solution" {
  var game = Game(7, blank_draft)
  _ = game.press(each("cj".repeat(9), "Sc"))
  expect game.app.work.draft == game.app.puzzle.solution
}

test "any session can be won with the ordinary keys" (number: u32) {
  var game = Game(number, generator.deal(number).solution)
  page = game.press("\r")
  expect page.headline().starts_with("You win! 9 of 9 promises kept")
  expect page.headline().ends_with("with no clues.") and page.title_bar().contains("Majorities 3/3")
  expect is_win(game.app.outcome(), game.app.puzzle.target)
}

test "the results say who won, or what's missing" {
  var game = Game(7, blank_draft)
  expect game.press("\r").headline()
    == "Not yet: 0 of 9 promises kept, but all three bills must pass."
  expect game.press("S").headline()
    == "The clerk saves the day: 9 of 9 promises kept, for 44 points."
}

test "only a draft that could be beaten is told to try for a higher score" {
  expect Game(7, blank_draft).press("Sc").whole.contains("This draft wins!")
  expect Game(2, blank_draft)
    .press("Sc").whole
    .contains("This draft wins! Press Enter to call the vote, or try for a higher score.")
  expect Game(19, blank_draft)
    .press("Sc").whole
    .contains("This draft wins, and no draft scores more! Press Enter to call the vote.")
}

test "the results draw every member once for each bill" (number: u32) {
  var game = Game(number, blank_draft)
  screen = game.press(each("S", "Sc\r")).whole
  expect screen.count("●") == game.app.outcome().readings.sum(reading => reading.division.ayes)
  expect screen.count("●") + screen.count("·") == 3 * 99
}

test "after the vote, the player can go on drafting" {
  var game = Game(7, blank_draft)
  _ = game.press("1\r\r")
  expect game.app.visit.screen == :drafting and game.app.work.draft == written("1")
}

test "n starts the next session after the vote, and not before it" {
  (number, keys, next) = each((7, "1c\rn", 8), (7, "1n", 7), (4294967295, "\rn", 0))
  var game = Game(u32(number), blank_draft)
  _ = game.press(keys)
  expect game.app.number == next
}

test "the results have room for a bill of all nine clauses" {
  expect Game(7, written("1 1 1 1 1 1 1 1 1")).press("\r").report(0).ends_with("Irrigation $ stuck")
}

test "the help fits the smallest screen" {
  page = Game(7, blank_draft).press("?")
  expect page.shows("score 42 points") and page.shows("these rules") and not page.shows("…")
}

test "the help leaves the draft alone" {
  var game = Game(7, blank_draft)
  _ = game.press("1")
  before = game.app
  _ = game.press("?2+" + each("?", "\r", "\x1b"))
  expect game.app == before
}

test "no keys make anything overflow the smallest screen" (number: u32, choices: List<u8>) {
  var game = Game(number, blank_draft, size: (min_columns, min_rows))
  for choice in choices { expect not game.press_any(choice).whole.contains("…") }
}

test "a draft that the clerk never thought of wins too" {
  var game = Game(3, written("3 3 1+ 1 3 2++ 1+ 2 2"))
  expect game.press("\r").headline().ends_with("but you're 1 point short.")

  // This funds the seventh clause lavishly.
  expect game.press("\rjjjjjj+\r").headline()
    == "You win! 9 of 9 promises kept, for 46 points, with no clues."
  expect game.app.work.draft != game.app.puzzle.solution
}

test "overspending leaves a clause of the last bill unpaid" {
  expect Game(3, written("3 3 1++ 1 3+ 2++ 1++ 2 2")).press("jjjj").status_line()
    == "Elm Groves (fair): too little money is left by its turn."
}

test "the title bar is one solid band" {
  expect Game(7, blank_draft).press("").runs[title_row].all(run => run.style.reverse)
}
