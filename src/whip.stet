// What the whip says, on the line above the keys.
import ./agenda { Placement }
import ./app { App, Remark }
import ./look

pub fn words(app: App, remark: Remark) -> Text {
  title = app.puzzle.session.clauses[app.visit.clause].title
  match remark {
    :nudge(changes, score) =>
      "Whip: {counted(changes)} would win with {score}. Look at the {title}, or press W."
    :progress(changes_left) =>
      "Whip: {title} to {destination(app.placement())}. {counted(changes_left)} to go."
    :nothing_better => "Whip: {app.best_possible} is the best possible."
  }
}

fn destination(placement: Placement) -> Text {
  bill = placement.bill else return "the shelf"
  "Bill {look.numerals[bill]}, {placement.funding.name}"
}

fn counted(changes: Int) -> Text { changes.with_noun("change", "changes") }
