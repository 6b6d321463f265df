// These tests play session 7 with no terminal.
import ./agenda { Placement }

fn play(keys: Str, size: (Int, Int) = (80, 24), number: u32 = 7) -> (App, Text) {
  var app = App.new(number), session = ui.Session.new(size)
  _ = render(edit session, edit app)
  session.send_keys(keys, uses_alt: false)
  screen = render(edit session, edit app)
  (app, screen)
}

fn render(edit session: ui.Session, edit app: App) -> Text {
  session.render((edit provider) => with ui.View = edit provider { show(edit app) }).text()
}

fn app_after(keys: Str) -> App { play(keys).0 }

// Whether the screen has this text, if each run of spaces is read as one.
fn shows(keys: Str, text: Str) -> Bool { play(keys).1.words().list().join(" ").contains(text) }

test "a digit moves a clause to that bill, and 0 shelves it" {
  expect app_after("j13").work.draft[1].bill == 2 and app_after("j13").visit.bill == 2
  expect app_after("2+0").work.draft[0] == Placement { bill: none, funding: :fair }
}

test "Space puts a clause under the cursor, or takes it out" {
  expect app_after("\x1b[B\x1b[C ").work.draft[1].bill == 1
  expect app_after("1l ").work.draft[0].bill == 1
  expect app_after("  ").work.draft[0].bill is none
}

test "funding and the cursor stop at their ends" {
  expect app_after("+++").work.draft[0].funding == :lavish
  expect app_after("+--").work.draft[0].funding == :lean
  expect app_after("kh").visit.clause == 0 and app_after("kh").visit.bill == 0
  far = app_after("jl".repeat(12))
  expect far.visit.clause == 8 and far.visit.bill == 2
}

test "a small window says what it needs, and takes no moves" {
  (app, screen) = play("1", size: each((79, 24), (80, 23)))
  expect screen.contains("needs 80 columns") and app.work.draft[0].bill is none
  expect screen.words().list().join(" ").contains("press q to quit")
}

test "before any draft has changed, q quits from every screen, and from a small window" {
  (keys, size) =
    each(("", (80, 24)), ("?", (80, 24)), ("\r", (80, 24)), ("S", (80, 24)), ("", (40, 10)))
  var app = App.new(7), session = ui.Session.new(size)
  session.send_keys(keys)
  _ = render(edit session, edit app)
  expect not session.has_quit()

  session.send_keys("q")
  _ = render(edit session, edit app)
  expect session.has_quit()
}

test "a screen of any size can be drawn" (columns: u8, rows: u8) {
  _ = play("1", size: (Int(columns), Int(rows)))
}

test "a larger window cuts nothing off" (number: u32, wider: u8, taller: u8) {
  size = (min_columns + wider / 2, min_rows + taller / 8)
  screen = play("S" + each("", "c", "c\r", "c?"), size: size, number: number).1
  expect screen.contains("q quit") and not screen.contains("…")
}

test "a wider window spells out the reasons that were initials" {
  expect play("Scll", number: 11).1.contains("A+1 D+2 E-4 F+2 I+2")
  expect play("Scll", size: (100, 24), number: 11).1
    .contains("Airships +1, Dikes +2, Elm Groves -4, Fountains +2, Inns +2")
}

test "the preferences, the votes and their reasons follow each key" {
  expect shows("", "Bill I is empty")
  expect shows("jjj3", "Dentists · · [ $ ] 2 3 +1 -1 +1 veto · law")
  expect shows("jjj3++", "Dentists · · [$$$] 6 5 +3 -3 +3 veto · law")
  expect shows("jjj3++", each("✓+3 Dentists +3", "✗-3 Dentists -3", "veto refuses Dentists"))
  expect shows("jjj3++", "Score 5/42 Majorities 1/3 Spent 6/40")
}

test "a line explains the fate of the clause under the cursor" {
  expect shows("", "Apiaries (lean): in no bill yet.")
  expect shows("1", "Apiaries (lean): its bill has no majority.")
  expect shows("jjj3++", "Dentists (lavish): takes effect, costs 6 and scores 5.")
  expect shows("jjjj2", "Eel Farms (lean): has no effect. An earlier bill must enact Foghorns.")
}

test "undo takes back one change at a time, and skips keys that changed nothing" {
  expect app_after("1+++1u").work.draft == app_after("1+").work.draft
  expect app_after("1j2Scu").work.draft == app_after("1j2").work.draft
  expect app_after("1uuu").work.draft == app_after("").work.draft
}

test "a clue is counted once for each clause, even if it's undone" {
  expect app_after("ccjcuu").work.clue_count() == 2
  expect app_after("cj".repeat(9)).work.draft == app_after("Sc").work.draft
}

test "any session can be won with the ordinary keys" (number: u32) {
  var keys = ""
  for placement in App.new(number).puzzle.solution {
    bill = placement.bill else panic("the solution breaks a promise")
    keys += "{bill + 1}{"+".repeat(placement.funding.scale - 1)}j"
  }

  (app, screen) = play("{keys}\r", number: number)
  expect screen.contains("You win! 9 of 9 promises kept") and screen.contains("with no clues")
  expect puzzle.is_win(app.outcome(), app.puzzle.target) and screen.contains("Majorities 3/3")
}

test "the results say who won, or what's missing" {
  expect shows("\r", "Not yet: 0 of 9 promises kept, but all three bills must pass.")
  expect shows("Sc", "This draft wins!")
  expect shows("\rS", "The clerk saves the day: 9 of 9 promises kept, for 44 points.")
}

test "only a draft that could be beaten is told to try for a higher score" {
  expect play("Sc", number: 2).1
    .contains("This draft wins! Press Enter to call the vote, or try for a higher score.")
  expect play("Sc", number: 19).1
    .contains("This draft wins, and no draft scores more! Press Enter to call the vote.")
}

test "the results draw every member once for each bill" (number: u32) {
  (app, screen) = play(each("S", "Sc\r"), number: number)
  expect screen.count("●") == app.outcome().readings.sum(reading => reading.division.ayes)
  expect screen.count("●") + screen.count("·") == 3 * 99
}

test "after the vote, the player can go on drafting or start the next session" {
  expect app_after("1\r\r").visit.screen == :drafting and app_after("1\r\r").work.draft[0].bill == 0
  expect app_after("1c\rn").number == 8
  expect app_after("1n").number == 7
  expect play("\rn", number: u32.max_value()).0.number == 0
}

test "the results have room for a bill of all nine clauses" {
  expect shows("1j".repeat(9) + "\r", "Irrigation $ stuck")
}

test "the help fits the smallest screen, and leaves the draft alone" {
  expect shows("?", "score 42 points") and shows("?", "these rules") and not shows("?", "…")
  expect app_after("1?2+" + each("?", "\r", "\x1b")) == app_after("1")
}

test "no keys make anything overflow the smallest screen" (number: u32, choices: List<u8>) {
  var app = App.new(number), session = ui.Session.new((min_columns, min_rows))
  _ = render(edit session, edit app)
  for choice in choices {
    events = session.active_events()
    session.send_event(events[choice % events.size])
    expect not render(edit session, edit app).contains("…")
  }
}

test "a draft that the clerk never thought of wins too" {
  nearly = "3j3j1+j1j3j2++j1+j2j2"
  expect play("{nearly}\r", number: 3).1.contains("but you're 1 point short")

  (app, screen) = play("{nearly}kk+\r", number: 3)
  expect screen.contains("You win! 9 of 9 promises kept, for 46 points, with no clues.")
  expect app.work.draft != app.puzzle.solution
}

test "overspending leaves a clause of the last bill unpaid" {
  (_, screen) = play("3j3j1++j1j3j2++j1++j2j2kkkk+", number: 3)
  expect screen.contains("Elm Groves (fair): too little money is left by its turn.")
}

test "the title bar is one solid band" {
  var app = App.new(7), session = ui.Session.new((80, 24))
  frame = session.render((edit provider) => with ui.View = edit provider { show(edit app) })
  expect frame.runs()[0].all(run => run.style.reverse)
}
