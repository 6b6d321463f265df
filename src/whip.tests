import ./agenda { blank_draft }
import ./player { Game }
import ./samples { written }

const win_line = "This draft wins! Press Enter to call the vote, or try for a higher score."

test "w points at the whip's clause, in the same column, and leaves the draft alone" {
  mine = written("3 3+ 2 1 1++ 3 3++ 3++ 1++")
  var game = Game(2, mine)
  page = game.press("jjjllw")
  expect page.text(22) == "Whip: 1 change would win with 41. Look at the Airships, or press W."
  expect page.text(2).starts_with("> Airships") and game.app.bill == 2 and game.app.draft == mine
}

test "the whip's words stay until the draft, the cursor or the screen changes" {
  // The cursor is on the Bathhouses, which are lavish in Bill II, and in the first column.
  (keys, do_they_stay) = each(
    ("", true),
    ("h+Sbwx", true),
    ("j", false),
    ("jk", false),
    ("l", false),
    ("2", false),
    ("c", false),
    ("-", false),
    ("-u", false),
    ("u", false),
    ("??", false),
    ("\r\r", false),
  )
  var game = Game(2, blank_draft)
  said = game.press("Sw").text(22)
  expect said == "Whip: 3 changes would win with 43. Look at the Bathhouses, or press W."
  line = game.press(keys).text(22)
  expect if do_they_stay { line == said } else { not line.starts_with("Whip") }
}

test "a win's line comes back once the whip's words have gone" {
  var game = Game(2, blank_draft)
  expect game.press("Swj").text(22) == win_line
}

test "if nothing is better, the whip only says so" {
  var game = Game(19, blank_draft)
  expect game.press("Sujlw").text(22) == "Whip: 51 is the best possible."
  expect game.app.draft == blank_draft and game.app.clause == 1 and game.app.bill == 1
}
