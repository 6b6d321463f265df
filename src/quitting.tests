// Presses q, and answers the question that it asks.
import random
import ./agenda { blank_draft }
import ./player { Game }
import ./samples { written }

// Ways to change a draft, and to go elsewhere. Each begins and ends on the drafting screen.
table Step | keys: Str {
  down     | "j"
  place    | "2"
  toggle   | " "
  shelve   | "0"
  more     | "+"
  less     | "-"
  undo     | "u"
  best     | "b"
  clue     | "c"
  nudge    | "w"
  follow   | "W"
  look     | "S\r"
  solve    | "Sc"
  next     | "\rn"
  previous | "Sp"
}

// Returns the keys that would end the game, if they were the next to be pressed.
fn keys_that_quit(game: Game) -> List<Text> {
  printable = List.filled_by(95, at => "{Char(u8(32 + at))}")
  (printable + ["\r", "\t", "\x1b", "\x7f"]).filter(key => {
    var trial = copy game
    _ = trial.press(key)
    trial.has_quit()
  })
}

test "once any draft has changed, no one key ends the game, on any screen" {
  var rng = random.new(each(0..10)), game = Game(2, blank_draft), has_changed = false
  for _ in 0..rng.below(6) {
    before = game.app
    _ = game.press(Step.all[rng.below(Step.all.size)].keys)
    if game.app.number == before.number and game.app.draft != before.draft { has_changed = true }
  }

  _ = game.press(each("", "?", "\r", "S"))
  expect keys_that_quit(game) == if has_changed { [] } else { ["q"] }
}

test "a slip on q doesn't lose the draft in a session that I've left" {
  var game = Game(2, blank_draft)
  _ = game.press("1\rnq")
  expect not game.has_quit()
  _ = game.press("n\rp")
  expect game.app.number == 2 and game.app.draft == written("1 0 0 0 0 0 0 0 0")
}
