// Goes from one session to another with n and p.
import ./agenda { blank_draft }
import ./player { Game }

test "the results' bottom line names p" {
  var game = Game(2, blank_draft)
  line = game.press("\r").runs[23].map(run => run.text).join("").trim()
  expect line == "Enter keep drafting  n next session  p previous  S show a solution  q quit"
}

test "p does nothing on the help or the drafting screen" {
  var game = Game(3, blank_draft)
  _ = game.press(each("?", "", "1w"))
  before = game.app
  _ = game.press("p")
  expect game.app == before
}

test "p on the results opens the session before, though it hasn't been played" {
  var game = Game(3, blank_draft)
  expect game.press("\rp").text(0).starts_with("BUNDLE THE BILLS #2 Score 0/40 ")
  expect game.app.draft == blank_draft and game.app.screen == :drafting
  expect game.press("\r").text(3) == "Best so far: none. Best possible: 43."
}

test "before session 0 comes the last" {
  var game = Game(0, blank_draft)
  expect game.press("3\rp").text(0).starts_with("BUNDLE THE BILLS #4294967295 ")
  expect game.app.draft == blank_draft
  expect game.press("\r").text(3) == "Best so far: none. Best possible: 48."
}
