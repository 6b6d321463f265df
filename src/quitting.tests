// Presses q, and answers the question that it asks.
import random
import ./agenda { blank_draft }
import ./moves { draw_move }
import ./player { Game, bottom_row }
import ./samples { written }

fn all_keys() -> List<Text> {
  List.filled_by(95, at => "{Char(u8(32 + at))}") + ["\r", "\t", "\x1b", "\x7f", "\x1b[B"]
}

// Returns the keys that would end the game, if they were the next to be pressed.
fn keys_that_quit(game: Game) -> List<Text> {
  all_keys().filter(key => {
    var trial = copy game
    _ = trial.press(key)
    trial.has_quit()
  })
}

test "before any draft has changed, q quits from every screen, and from a small window" {
  (keys, size) =
    each(("", (80, 24)), ("?", (80, 24)), ("\r", (80, 24)), ("S", (80, 24)), ("", (40, 10)))
  var game = Game(7, blank_draft, size)
  _ = game.press(keys)
  expect not game.has_quit()
  _ = game.press("q")
  expect game.has_quit()
}

test "once any draft has changed, no one key ends the game, on any screen" {
  var rng = random.new(each(0..30)), game = Game(2, blank_draft), has_changed = false
  for _ in 0..rng.below(6) {
    before = game.app
    _ = game.press(draw_move(edit rng, [:same_table, :other_table]).key)
    if game.app.number == before.number and game.app.work.draft != before.work.draft {
      has_changed = true
    }
  }

  _ = game.press(each("", "?", "\r", "S"))
  expect keys_that_quit(game) == if has_changed { [] } else { ["q"] }
}

test "a slip on q doesn't lose the draft in a session that I've left" {
  var game = Game(2, blank_draft)
  _ = game.press("1\rnq")
  expect not game.has_quit()
  _ = game.press("n\rp")
  expect game.app.number == 2 and game.app.work.draft == written("1 0 0 0 0 0 0 0 0")
}

test "q asks on the bottom line of any screen, and n or Esc brings that screen back as it was" {
  var game = Game(2, blank_draft)
  before = game.press("1\rn" + each("", "?", "\r", "S", "jlw", "W", "Sc"))
  app = game.app
  asked = game.press("q")
  expect asked.runs[..bottom_row] == before.runs[..bottom_row]
  expect asked.bottom_line() == "Quit and lose every draft?  y quit  n keep playing"
  expect game.press(each("n", "\x1b")).runs == before.runs
  expect game.app == app and not game.has_quit()
}

test "only y ends the game then, and other keys do nothing" {
  var game = Game(2, blank_draft)
  _ = game.press("1" + each("", "?", "\r", "S") + "q")
  expect keys_that_quit(game) == ["y"]

  asked = game.app
  for key in all_keys().filter(key => not ["y", "n", "\x1b"].has(key)) {
    _ = game.press(key)
    expect game.app == asked
  }
}

test "q asks after any change of a draft, even one that's undone, and after nothing else" {
  (keys, does_ask) = each(
    ("jlwS\r", false),
    ("0-ub\rn\rp", false),
    ("1u", true),
    ("+", true),
    ("W", true),
    ("c", true),
    ("Sc", true),
    ("1u\rn\rn", true),
  )
  var game = Game(2, blank_draft)
  _ = game.press(keys + "q")
  expect game.app.is_asking_to_quit == does_ask and game.has_quit() != does_ask
}

test "in a window that's too small, q quits at once, even if the question is up" {
  var game = Game(2, blank_draft)
  _ = game.press(each("1", "1q"))
  game.resize(each((79, 24), (80, 23), (1, 1), (0, 0)))
  expect keys_that_quit(game) == ["q"]
}

test "the question is still there when the window is large enough again" {
  var game = Game(2, blank_draft)
  asked = game.press("1q")
  game.resize((40, 10))
  _ = game.press("ny")
  game.resize((80, 24))
  expect game.press("").runs == asked.runs and not game.has_quit()
}

test "the whip's words stand above the question, and its key works again once I've stayed" {
  var game = Game(19, blank_draft)
  asked = game.press("Wwq")
  app = game.app
  expect asked.status_line()
    == "Whip: 7 changes would win with 49. Look at the Bathhouses, or press W."
  expect asked.bottom_line().starts_with("Quit and lose every draft?")
  expect game.press("W\r").runs == asked.runs and game.app == app

  game.resize((80, 23))
  _ = game.press("yn")
  game.resize((80, 24))
  expect game.press("").runs == asked.runs and not game.has_quit()
  expect game.press("nW").status_line() == "Whip: Bathhouses to Bill II, fair. 6 changes to go."
}
