// What the screen shows, and what each key does.
import extra/term_ui as ui
import extra/tui { Key, Style }
import ./agenda { bill_count }
import ./app { App }
import ./clause_table
import ./fate
import ./help
import ./look
import ./passage { Outcome }
import ./puzzle { is_win, majority_count }
import ./results
import ./vote_table
import ./whip

const min_columns = 80
const min_rows = 24

// This runs again after every key, so the state only changes inside a handler.
pub fn show(edit app: App) {
  ui.with_size((columns, rows) => {
    if columns < min_columns or rows < min_rows {
      if ui.is_pressed(:char('q')) { ui.quit() }
      return ui.text(
        "Bundle the Bills needs {min_columns} columns and {min_rows} rows. Enlarge the window, or press q to quit."
      )
    }

    outcome = app.outcome()
    title_bar(app, outcome)
    match app.visit.screen {
      :help => help.show(app.puzzle.target)
      :drafting => drafting_screen(app, outcome, columns)
      :results | :solution => results.show(app, outcome)
    }

    if app.is_asking_to_quit { quit_question(edit app) } else { screen_keys(edit app) }
  })
}

// Draws the bottom line, and takes the screen's keys.
fn screen_keys(edit app: App) {
  match app.visit.screen {
    :help => help_keys(edit app)
    :drafting => drafting_keys(edit app)
    :results => results_keys(edit app)
    :solution => solution_keys(edit app)
  }

  if ui.is_pressed(:char('q')) {
    if app.has_drafted { app.ask_to_quit() } else { ui.quit() }
  }
}

fn quit_question(edit app: App) {
  key_line([("y", "quit"), ("n", "keep playing")], question: "Quit and lose every draft?")
  if ui.is_pressed(:char('y')) { ui.quit() }
  if is_either(:escape, 'n') { app.keep_playing() }
}

fn title_bar(app: App, outcome: Outcome) {
  ui.row(gap: 3, padding: (1, 0), style: Style { reverse: true }, () => {
    ui.label("BUNDLE THE BILLS #{app.number}", style: look.strong, width: :fill)
    ui.label("Score {outcome.score}/{app.puzzle.target}")
    ui.label("Majorities {majority_count(outcome)}/{bill_count}")
    ui.label("Spent {outcome.spent}/{app.puzzle.session.budget}")
  })
}

fn help_keys(edit app: App) {
  key_line([("Enter", "draft the bills"), ("q", "quit")])
  if is_dismissed() or ui.is_pressed(:char('?')) { app.open(:drafting) }
}

fn drafting_screen(app: App, outcome: Outcome, columns: Size) {
  clause_table.show(app, outcome)
  ui.separator()
  vote_table.show(app.puzzle.session, outcome, app.visit.bill, columns)
  ui.spacer()
  status_line(app, outcome)
}

fn status_line(app: App, outcome: Outcome) {
  if app.visit.remark is some(remark) {
    return ui.label(" {whip.words(app, remark)}", style: look.accent)
  }

  if is_win(outcome, app.puzzle.target) {
    news = if outcome.score == app.best_possible {
      " This draft wins, and no draft scores more! Press Enter to call the vote."
    } else {
      " This draft wins! Press Enter to call the vote, or try for a higher score."
    }

    return ui.label(news, style: Style { ..look.good, bold: true, reverse: true })
  }

  note = fate.explain(app.puzzle.session, app.work.draft, outcome, app.visit.clause)
  ui.label(" {note}", style: fate.fate_of(app.work.draft, outcome, app.visit.clause).style)
}

fn drafting_keys(edit app: App) {
  key_line([
    ("↕↔", "move"),
    ("1 2 3", "bill"),
    ("+ -", "fund"),
    ("u", "undo"),
    ("w", "whip"),
    ("Enter", "vote"),
    ("?", "help"),
    ("q", "quit"),
  ])
  if is_either(:up, 'k') { app.move_cursor(down: -1) }
  if is_either(:down, 'j') { app.move_cursor(down: 1) }
  if is_either(:left, 'h') { app.move_cursor(right: -1) }
  if is_either(:right, 'l') { app.move_cursor(right: 1) }
  if ui.is_pressed(:char('1')) { app.put_in(0) }
  if ui.is_pressed(:char('2')) { app.put_in(1) }
  if ui.is_pressed(:char('3')) { app.put_in(2) }
  if ui.is_pressed(:char(' ')) { app.toggle() }
  if is_either(:backspace, '0') { app.shelve() }
  if is_either(:char('+'), '=') { app.fund_more() }
  if is_either(:char('-'), '_') { app.fund_less() }
  if ui.is_pressed(:char('u')) { app.undo() }
  if ui.is_pressed(:char('b')) { app.restore_best() }
  if ui.is_pressed(:char('w')) { app.ask_whip() }
  if ui.is_pressed(:char('W')) { app.follow_whip() }
  if ui.is_pressed(:char('c')) { app.ask_clerk() }
  if ui.is_pressed(:char('S')) { app.open(:solution) }
  if ui.is_pressed(:enter) { app.open(:results) }
  if ui.is_pressed(:char('?')) { app.open(:help) }
}

fn results_keys(edit app: App) {
  key_line([
    ("Enter", "keep drafting"),
    ("n", "next session"),
    ("p", "previous"),
    ("S", "show a solution"),
    ("q", "quit"),
  ])
  leaving_keys(edit app)
  if ui.is_pressed(:char('S')) { app.open(:solution) }
}

fn solution_keys(edit app: App) {
  key_line([
    ("Enter", "keep drafting"),
    ("c", "copy to my table"),
    ("n", "next session"),
    ("p", "previous"),
    ("q", "quit"),
  ])
  leaving_keys(edit app)
  if ui.is_pressed(:char('c')) { app.copy_solution() }
}

fn leaving_keys(edit app: App) {
  if is_dismissed() { app.open(:drafting) }
  if ui.is_pressed(:char('n')) { app.next_session() }
  if ui.is_pressed(:char('p')) { app.previous_session() }
}

fn is_dismissed() -> Bool { is_either(:enter, ' ') or ui.is_pressed(:escape) }

fn is_either(key: Key, alternative: Char) -> Bool {
  ui.is_pressed(key) or ui.is_pressed(:char(alternative))
}

fn key_line(keys: [(Str, Str)], question: Str? = none) {
  ui.row(gap: 2, padding: (1, 0), () => {
    if question is some(words) { ui.label(words, style: Style { ..look.warning, bold: true }) }
    for (key, action) in keys {
      ui.styled_text(
        [tui.Run { text: key, style: look.accent }, tui.Run { text: " {action}" }],
        wraps: false,
      )
    }
  })
}
