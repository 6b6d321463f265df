// Reads the keys that each screen names, presses them, and checks that they do what it says.
import extra/tui { Run }
import ./agenda { BillId }
import ./app { App, Screen }
import ./look
import ./player { Game, Page, bottom_row }
import ./samples { clerks_draft, win_with_41 }

// A key or several, and the words beside them.
data Hint { label: Text, action: Text }

// Labels are in the accent color, on the bottom line and in the help's table.
fn hints(rows: [List<Run>]) -> List<Hint> {
  var found = List<Hint>()
  for row in rows {
    for at, run in row {
      if run.style == look.accent {
        found.push(Hint { label: run.text.trim(), action: row[at + 1].text.trim() })
      }
    }
  }

  found
}

fn bottom_hints(page: Page) -> List<Hint> { hints(page.runs[bottom_row..]) }

fn help_table() -> List<Hint> {
  var game = game_on(:help)
  hints(game.press("").runs[..bottom_row])
}

// The cursor is on Bill II and the Explorers, which have fair funding and are in the bill that's
// given. There's room to move and to fund both ways, a move to undo, and a win to bring back.
fn game_on(screen: Screen, bill: BillId = 0) -> Game {
  // This win is neither the clerk's nor the best possible, so b, S, w and W all differ.
  var game = Game(2, win_with_41)
  _ = game.press("0j0j0j0j{bill + 1}-j0j0j0j0kkkkhhl")
  _ = game.press(match screen {
    :help => "?"
    :drafting => ""
    :results => "\r"
    :solution => "S"
  })

  game
}

// What a terminal sends for each key that a label names. Arrows are in the order of h, j, k and l.
fn keys_named(label: Str) -> List<Text> {
  match label {
    "arrows" | "↕↔" => ["\x1b[D", "\x1b[B", "\x1b[A", "\x1b[C"]
    "Enter" => ["\r"]
    "Space" => [" "]
    else => label.words().map(word => Text(word))
  }
}

// Does what the words promise of a label's nth key. New words fail until they're given a meaning.
fn do_as_said(edit app: App, action: Str, nth: Int) {
  match action {
    "move" => app.move_cursor(down: [0, 1, -1, 0][nth], right: [-1, 0, 0, 1][nth])
    "bill" | "put the clause in that bill" => app.put_in(BillId(nth))
    "put it here, or take it out" => app.toggle()
    "shelve it" => app.shelve()
    "fund" | "fund it more, or less" => if nth == 0 { app.fund_more() } else { app.fund_less() }
    "undo" => app.undo()
    "bring back your best draft" => app.restore_best()
    "whip" | "tip: the whip names a clause" => app.ask_whip()
    "tip: the whip changes it" => app.follow_whip()
    "clue: the clerk places it" => app.ask_clerk()
    "show a solution" | "show the clerk's solution" => app.open(:solution)
    "copy to my table" => app.copy_solution()
    "vote" | "call the vote" => app.open(:results)
    "help" | "these rules" => app.open(:help)
    "draft the bills" | "keep drafting" => app.open(:drafting)
    "next session" => app.next_session()
    "previous" => app.previous_session()
    "quit" => if not app.is_asking_to_quit { app.ask_to_quit() }
    "keep playing" => app.keep_playing()
    else => panic("no meaning is known for {action}")
  }
}

// The hint is for the screen after the keys in `lead_in`.
fn check_hint(screen: Screen, hint: Hint, lead_in: Str = "") {
  // Other keys may follow the words, as in "move (or h j k l)".
  (action, others) = hint.action.cut_text(" (or ")
  if others is some(label) {
    check_hint(screen, Hint { label: label.trim_suffix(")"), action }, lead_in)
  }

  // Space and 0 do the same to a clause that's under the cursor, and Space and 2 to one that isn't.
  for bill in 0..2 {
    for nth, key in keys_named(hint.label) {
      var game = game_on(screen, bill)
      _ = game.press(lead_in)
      var promised = copy game.app
      will_quit = action == "quit" and game.app.is_asking_to_quit
      do_as_said(edit promised, action, nth)
      _ = game.press(key)
      expect game.app == promised and game.has_quit() == will_quit
    }
  }
}

test "each key on a screen's bottom line does there what the line says" {
  (screen, count) =
    each((Screen.help, 2), (Screen.drafting, 8), (Screen.results, 5), (Screen.solution, 5))
  var game = game_on(screen)
  named = bottom_hints(game.press(""))
  expect game.app.visit.screen == screen and named.size == count
  for hint in named { check_hint(screen, hint) }
}

test "so does each key that the question about quitting names" {
  screen = each(Screen.all)
  var game = game_on(screen)
  named = bottom_hints(game.press("q"))
  expect named.size == 2
  for hint in named { check_hint(screen, hint, lead_in: "q") }
}

test "each key in the help's table does what it says, while drafting" {
  expect help_table().size == 13
  for hint in help_table() { check_hint(:drafting, hint) }
}

fn key_for(named: [Hint], action: Str) -> Text {
  hint = named.first_where(hint => hint.action == action) else panic("no key is named for {action}")
  keys_named(hint.label)[0]
}

test "the key that the drafting screen names for undo takes back a move" {
  var game = game_on(:drafting)
  before = game.app.work.draft
  _ = game.press(key_for(bottom_hints(game.press("3")), "undo"))
  expect game.app.work.draft == before
}

test "the key that the results name for the next session deals it" {
  var game = game_on(:results)
  key = key_for(bottom_hints(game.press("")), "next session")
  expect game.press(key).title_bar().starts_with("BUNDLE THE BILLS #3 ")
}

test "the key that the help names for the solution shows it, and the key named there copies it" {
  var game = game_on(:drafting)
  page = game.press(key_for(help_table(), "show the clerk's solution"))
  expect page.headline().starts_with("The clerk saves the day")
  _ = game.press(key_for(bottom_hints(page), "copy to my table"))
  expect game.app.work.draft == clerks_draft
}

test "the key that a winning draft's line names calls the vote" {
  var game = game_on(:drafting)
  line = game.press("Sc").status_line()
  [_, _, _, "Press", label, "to", "call", ..] = line.words().list() else panic("it says {line}")
  expect game.press(keys_named(label)[0]).headline().starts_with("You win!")
}

test "the key that the whip's nudge names makes the whip's change" {
  var game = game_on(:drafting)
  line = game.press(key_for(bottom_hints(game.press("")), "whip")).status_line()
  label = line.cut_text(", or press ").1 else panic("it says {line}")
  var promised = copy game.app
  promised.follow_whip()
  _ = game.press(keys_named(label.trim_suffix("."))[0])
  expect game.app == promised
}
