import ./agenda { Draft, blank_draft }
import ./generator
import ./player { Game, headline_row }
import ./samples { clerks_draft, win_with_41, win_with_43, written }

test "the results say who won, or what's missing" {
  var game = Game(7, blank_draft)
  expect game.press("\r").headline()
    == "Not yet: 0 of 9 promises kept, but all three bills must pass."
  expect game.press("S").headline()
    == "The clerk saves the day: 9 of 9 promises kept, for 44 points."
}

test "any session can be won with the ordinary keys" (number: u32) {
  var game = Game(number, generator.deal(number).solution)
  page = game.press("\r")
  expect page.headline().starts_with("You win! 9 of 9 promises kept")
  expect page.headline().ends_with("with no clues.") and page.title_bar().contains("Majorities 3/3")
  expect is_win(game.app.outcome(), game.app.puzzle.target)
}

test "a draft that the clerk never thought of wins too" {
  var game = Game(3, written("3 3 1+ 1 3 2++ 1+ 2 2"))
  expect game.press("\r").headline().ends_with("but you're 1 point short.")

  // This funds the seventh clause lavishly.
  expect game.press("\rjjjjjj+\r").headline()
    == "You win! 9 of 9 promises kept, for 46 points, with no clues."
  expect game.app.work.draft != game.app.puzzle.solution
}

test "any win in my own table is mine, even the clerk's draft, whether found or copied" {
  (draft, keys, ending) = each(
    (win_with_43, "\r", "43 points, with no clues."),
    (win_with_43, "\rScu\r", "43 points, with 9 clues."),
    (clerks_draft, "\r", "42 points, with no clues."),
    (clerks_draft, "\rS\r\r", "42 points, with 9 clues."),
    (win_with_41, "Sc\r", "42 points, with 9 clues."),
    (blank_draft, "ScwWjWW\r", "43 points, with 9 clues and 3 tips."),
  )
  expect Game(2, draft).press(keys).headline() == "You win! 9 of 9 promises kept, for {ending}"
}

test "a win counts the clues taken, even if undone, and is mine even with all nine" {
  (clues, said) = each(
    (1, "You win! 9 of 9 promises kept, for 48 points, with 1 clue."),
    (8, "You win! 9 of 9 promises kept, for 48 points, with 8 clues."),
    (9, "You win! 9 of 9 promises kept, for 48 points, with 9 clues."),
  )
  var game = Game(3, generator.deal(3).solution)
  expect game.press("0cuuj".repeat(clues) + "\r").headline() == said
}

test help_taken {
  0, 0 => "no clues"
  1, 0 => "1 clue"
  0, 1 => "1 tip"
  1, 1 => "1 clue and 1 tip"
  2, 3 => "2 clues and 3 tips"
}

test "the clerk gets no credit for a draft that loses" {
  var game = Game(3, blank_draft)
  expect game.press("Scu\r").headline().starts_with("Not yet: 0 of 9")
}

test "the headline is green for a win, and not for the score alone" {
  // The first draft wins. The second scores enough too, but leaves the third bill empty.
  (draft, color) =
    each(("1 1 2+ 1 3 3+ 1+ 3 2++", Color.green), ("1++ 1+ 2+ 1+ 2+ 2 1 2 2", Color.red))
  var game = Game(3, written(draft))
  headline = game.press("\r").runs[headline_row].filter(run => not run.text.is_blank())
  expect headline.map(run => run.style.color) == [color]
}

test "a faction's members are drawn in its color, as it voted" (number: u32, draft: Draft) {
  session = generator.deal(number).session
  readings = passage.hold_votes(session, draft).readings
  var game = Game(number, draft)
  page = game.press("\r")
  for id, bloc in session.chamber {
    drawn = page.runs.flat_map(row => row.filter(run => run.style.color == faction_colors[id]))
    backed = readings.count(reading => reading.ballots[id].is_aye())
    expect drawn.sum(run => run.text.count("●")) == backed * bloc.seats
    expect drawn.sum(run => run.text.count("·")) == (3 - backed) * bloc.seats
    expect drawn.count(run => run.text.trim() == bloc.name) == backed
  }
}

test "the results give the best so far and the best possible, whether the draft wins or not" {
  var game = Game(2, blank_draft)
  expect game.press("\r").best_scores() == "Best so far: none. Best possible: 43."
  expect game.press("Sc\r").best_scores() == "Best so far: 42. Best possible: 43."
  page = game.press("\ru\r")
  expect page.headline().starts_with("Not yet")
    and page.best_scores() == "Best so far: 42. Best possible: 43."
  expect game.press("n\r").best_scores() == "Best so far: none. Best possible: 49."
}

test "the results draw every member once for each bill" (number: u32) {
  var game = Game(number, blank_draft)
  screen = game.press(each("S", "Sc\r")).whole
  expect screen.count("●") == game.app.outcome().readings.sum(reading => reading.division.ayes)
  expect screen.count("●") + screen.count("·") == 3 * 99
}

test "the results have room for a bill of all nine clauses" {
  expect Game(7, written("1 1 1 1 1 1 1 1 1")).press("\r").report(0).ends_with("Irrigation $ stuck")
}

test "the results' bottom line names p" {
  var game = Game(2, blank_draft)
  expect game.press("\r").bottom_line()
    == "Enter keep drafting  n next session  p previous  S show a solution  q quit"
}

test "after the vote, the player can go on drafting" {
  var game = Game(7, blank_draft)
  _ = game.press("1\r\r")
  expect game.app.visit.screen == :drafting and game.app.work.draft == written("1")
}
