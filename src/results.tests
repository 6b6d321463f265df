import ./agenda { Draft, blank_draft }
import ./generator
import ./player { Game, headline_row }
import ./samples { written }

test "a win counts the clues taken, even if undone, and is mine even with all nine" {
  (clues, said) = each(
    (1, "You win! 9 of 9 promises kept, for 48 points, with 1 clue."),
    (8, "You win! 9 of 9 promises kept, for 48 points, with 8 clues."),
    (9, "You win! 9 of 9 promises kept, for 48 points, with 9 clues."),
  )
  var game = Game(3, generator.deal(3).solution)
  expect game.press("0cuuj".repeat(clues) + "\r").headline() == said
}

test help_taken {
  0, 0 => "no clues"
  1, 0 => "1 clue"
  0, 1 => "1 tip"
  1, 1 => "1 clue and 1 tip"
  2, 3 => "2 clues and 3 tips"
}

test "my own win is still mine after I've copied the solution and undone that" {
  var game = Game(2, written("3 3+ 2 1 1++ 1 3++ 3+ 1++"))
  expect game.press("\r").headline()
    == "You win! 9 of 9 promises kept, for 43 points, with no clues."
  expect game.press("S").headline()
    == "The clerk saves the day: 9 of 9 promises kept, for 42 points."
  expect game.press("cu\r").headline()
    == "You win! 9 of 9 promises kept, for 43 points, with 9 clues."
}

test "the clerk's draft is my win if I find it with no clue" {
  var game = Game(2, written("3 2++ 2 2 1+ 1+ 3+ 1 1++"))
  expect game.app.work.draft == game.app.puzzle.solution
  expect game.press("\r").headline()
    == "You win! 9 of 9 promises kept, for 42 points, with no clues."
}

test "and it's still my win after I've looked at the solution" {
  var game = Game(2, written("3 2++ 2 2 1+ 1+ 3+ 1 1++"))
  expect game.press("\rS\r\r").headline()
    == "You win! 9 of 9 promises kept, for 42 points, with 9 clues."
}

test "a copy of the solution is my win too" {
  var game = Game(2, written("2 3+ 2 1 1++ 3 3++ 3++ 1++"))
  expect game.press("Sc\r").headline()
    == "You win! 9 of 9 promises kept, for 42 points, with 9 clues."
}

test "the clerk gets no credit for a draft that loses" {
  var game = Game(3, blank_draft)
  expect game.press("Scu\r").headline().starts_with("Not yet: 0 of 9")
}

test "the headline is green for a win, and not for the score alone" {
  // The first draft wins. The second scores enough too, but leaves the third bill empty.
  (draft, color) =
    each(("1 1 2+ 1 3 3+ 1+ 3 2++", Color.green), ("1++ 1+ 2+ 1+ 2+ 2 1 2 2", Color.red))
  var game = Game(3, written(draft))
  headline = game.press("\r").runs[headline_row].filter(run => not run.text.is_blank())
  expect headline.map(run => run.style.color) == [color]
}

test "a faction's members are drawn in its color, as it voted" (number: u32, draft: Draft) {
  session = generator.deal(number).session
  readings = passage.hold_votes(session, draft).readings
  var game = Game(number, draft)
  page = game.press("\r")
  for id, bloc in session.chamber {
    drawn = page.runs.flat_map(row => row.filter(run => run.style.color == faction_colors[id]))
    backed = readings.count(reading => reading.ballots[id].is_aye())
    expect drawn.sum(run => run.text.count("●")) == backed * bloc.seats
    expect drawn.sum(run => run.text.count("·")) == (3 - backed) * bloc.seats
    expect drawn.count(run => run.text.trim() == bloc.name) == backed
  }
}

test "the results give the best so far and the best possible, whether the draft wins or not" {
  var game = Game(2, blank_draft)
  expect game.press("\r").best_scores() == "Best so far: none. Best possible: 43."
  expect game.press("Sc\r").best_scores() == "Best so far: 42. Best possible: 43."
  page = game.press("\ru\r")
  expect page.headline().starts_with("Not yet")
    and page.best_scores() == "Best so far: 42. Best possible: 43."
  expect game.press("n\r").best_scores() == "Best so far: none. Best possible: 49."
}
