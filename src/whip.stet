// What the whip says, on the line above the keys.
import ./app { App, Remark }

pub fn words(app: App, remark: Remark) -> Text {
  title = app.puzzle.session.clauses[app.clause].title
  match remark {
    :nudge(changes, score) =>
      "Whip: {counted(changes)} would win with {score}. Look at the {title}, or press W."
    :nothing_better => "Whip: {app.best_possible} is the best possible."
  }
}

fn counted(changes: Int) -> Text { changes.with_noun("change", "changes") }
