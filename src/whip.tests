import ./agenda { Draft, blank_draft }
import ./player { Game }
import ./puzzle { is_win }
import ./samples { near_miss, win_with_41, written }

const win_line = "This draft wins! Press Enter to call the vote, or try for a higher score."
const best_line = "This draft wins, and no draft scores more! Press Enter to call the vote."

test "w points at the whip's clause, in the same column, and leaves the draft alone" {
  var game = Game(2, near_miss)
  page = game.press("jjjllw")
  expect page.status_line() == "Whip: 1 change would win with 41. Look at the Airships, or press W."
  expect page.clause_line(0).starts_with("> Airships")
    and game.app.visit.bill == 2
    and game.app.work.draft == near_miss
}

test "the whip's words stay until the draft, the cursor or the screen changes" {
  // The cursor is on the Bathhouses, which are lavish in Bill II, and in the first column.
  (keys, do_they_stay) = each(
    ("", true),
    ("h+bwx", true),
    ("j", false),
    ("jk", false),
    ("l", false),
    ("2", false),
    ("c", false),
    ("-", false),
    ("-u", false),
    ("u", false),
    ("??", false),
    ("\r\r", false),
    ("S\r", false),
    ("Sc", false),
  )
  var game = Game(2, blank_draft)
  said = game.press("Scw").status_line()
  expect said == "Whip: 3 changes would win with 43. Look at the Bathhouses, or press W."
  line = game.press(keys).status_line()
  expect if do_they_stay { line == said } else { not line.starts_with("Whip") }
}

test "a win's line comes back once the whip's words have gone" {
  var game = Game(2, blank_draft)
  expect game.press("Scwj").status_line() == win_line
}

test "if nothing is better, the whip only says so" {
  var game = Game(19, blank_draft)
  expect game.press("Scujl" + each("w", "W")).status_line() == "Whip: 51 is the best possible."
  expect game.app.work.draft == blank_draft
    and game.app.visit.clause == 1
    and game.app.visit.bill == 1
}

test "W makes one change, and the cursor goes to the clause and its bill" {
  var game = Game(2, blank_draft)
  page = game.press("ScW")
  expect page.status_line() == "Whip: Bathhouses to Bill II, fair. 2 changes to go."
  expect page.clause_line(1).starts_with("> Bathhouses I · [$$ ] ·")
  expect game.app.work.draft == written("3 2+ 2 2 1+ 1+ 3+ 1 1++")
  expect game.press("j").status_line() == win_line

  // After the last change, the line for a win shows instead.
  expect game.press("WW").status_line() == best_line
  expect game.app.work.draft == written("3 2+ 2 2 1++ 1+ 2++ 1 1++")
}

test "a clause that W shelves keeps its funding, and the cursor its column" {
  funding = each("", "++")
  mine = written("1{funding} 2+ 0 1 1++ 2 2++ 3++ 1++")
  var game = Game(2, mine)
  expect game.press("jllW").status_line() == "Whip: Airships to the shelf. 1 change to go."
  expect game.app.visit.clause == 0 and game.app.visit.bill == 2
  expect game.press("W").status_line() == win_line and game.app.outcome().score == 41
  expect game.app.work.draft == written("0{funding} 2+ 3 1 1++ 2 2++ 3++ 1++")

  // Each W is one move, and undoing it doesn't lower the best so far.
  page = game.press("uu\r")
  expect game.app.work.draft == mine and page.headline().starts_with("Not yet")
  expect page.best_scores() == "Best so far: 41. Best possible: 43."
  expect game.press("n\r").best_scores() == "Best so far: none. Best possible: 49."
}

test "the whip can start from nothing, in a session with eleven million wins" {
  var game = Game(75, blank_draft)
  expect game.press("w").status_line()
    == "Whip: 8 changes would win with 44. Look at the Apiaries, or press W."
  expect game.press("WWWWWWWW\r").best_scores() == "Best so far: 44. Best possible: 48."
  expect game.app.work.draft == written("2 0 1 2++ 1 1++ 1++ 3++ 1++")
}

test "W does just what the whip named, each time, until the best possible" (
  number: u32,
  draft: Draft,
) {
  var game = Game(number, draft)
  while game.press("w").status_line().words().list() is [_, count, _, "would", _, _, score, ..] {
    before = game.app.work.best
    for left in reverse 1..(count.to_int() else panic("{count} isn't a number")) {
      expect game.press("W").status_line().contains(". {left} change")
        and game.app.work.best == before
    }

    expect game.press("W").status_line().starts_with("This draft wins")
    outcome = game.app.outcome()
    expect is_win(outcome, game.app.puzzle.target) and "{outcome.score}." == score
    expect outcome.score > (before?.score else 0)
  }

  expect game.press("W").status_line() == "Whip: {game.app.outcome().score} is the best possible."
  expect game.press("??").status_line() == best_line
}

test "a nudge and the change that follows it are one tip, and being told of nothing better is none" {
  var game = Game(2, near_miss)
  expect game.press("\r").best_scores() == "Best so far: none. Best possible: 43."
  expect game.press("\rwwW").status_line() == win_line and game.app.visit.bill == 1
  expect game.app.work.draft == win_with_41
  var page = game.press("\r")
  expect page.headline() == "You win! 8 of 9 promises kept, for 41 points, with 1 tip."
  expect page.best_scores() == "Best so far: 41. Best possible: 43."

  page = game.press("\rW")
  expect page.status_line() == "Whip: Bathhouses to Bill II, lean. 1 change to go."
  expect page.title_bar().contains("Score 33/")
  expect game.press("W").status_line() == best_line
  expect game.app.work.draft == written("2 2 2 1 1++ 1 3++ 3++ 1++")
  expect game.press("w").status_line() == "Whip: 43 is the best possible."
  expect game.press("\r").headline() == "You win! 9 of 9 promises kept, for 43 points, with 3 tips."
}

test "the whip's draft is the player's win, and so is the clerk's when b brings it back" {
  var game = Game(2, blank_draft)
  mine = written("3 2+ 2 2 1++ 1+ 3+ 1 1++")
  expect game.press("ScWW\r").headline()
    == "You win! 9 of 9 promises kept, for 42 points, with 9 clues and 2 tips."
  expect game.app.work.draft == mine
  expect game.press("\rb\r").headline()
    == "You win! 9 of 9 promises kept, for 42 points, with 9 clues and 2 tips."
  expect game.app.work.draft == game.app.puzzle.solution
  _ = game.press("\ru")
  expect game.app.work.draft == mine
}

test "the whip wins session 3 in eight tips, and reaches the best possible in two more" {
  var game = Game(3, blank_draft)
  expect game.press("w").status_line()
    == "Whip: 8 changes would win with 48. Look at the Apiaries, or press W."
  expect game.press("WWWWWWWW\r").headline()
    == "You win! 8 of 9 promises kept, for 48 points, with 8 tips."
  expect game.app.work.draft == written("1+ 1 2 1++ 2+ 3++ 1++ 0 3++")
  expect game.press("\rWW").status_line() == best_line and game.app.outcome().score == 49
  expect game.app.work.draft == written("1+ 1 2 1++ 2+ 3 1++ 2 3++")
}

test "the whip's goal follows my own move, and my undoing it" {
  var game = Game(19, blank_draft)
  first = "Whip: 8 changes would win with 49. Look at the Almshouses, or press W."
  expect game.press("w").status_line() == first
  expect game.press("3w").status_line()
    == "Whip: 7 changes would win with 49. Look at the Bathhouses, or press W."
  expect game.press("uw").status_line() == first
  expect game.press("WWWWWWWW\r").headline()
    == "You win! 8 of 9 promises kept, for 49 points, with 10 tips."
  expect game.app.work.draft == written("1 2+ 0 1+ 2 1 3++ 3++ 1++")
}

test "asking again is free until the draft changes, and undoing uncounts nothing" {
  (keys, tips) =
    each(("wjlw??w\r\rw0u-bw", 1), ("w1w", 2), ("w1uw", 2), ("w+w", 2), ("WuWu", 2), ("WW\rn", 0))
  var game = Game(3, blank_draft)
  _ = game.press(keys)
  expect game.app.work.tips == tips
}

test "sixty presses of w are one tip, and sixty of W stop at the best possible" {
  var game = Game(1656301, written("2 1 3 0+ 1 3+ 0++ 1+ 1+"))
  expect game.press("w".repeat(60)).status_line()
    == "Whip: 9 changes would win with 51. Look at the Aqueducts, or press W."
  expect game.press("?\r" + "W".repeat(60) + "\r").headline()
    == "You win! 9 of 9 promises kept, for 51 points, with 9 tips."
  expect game.app.work.draft == written("1 2 2+ 3+ 2++ 1 2++ 2++ 3++")
}
