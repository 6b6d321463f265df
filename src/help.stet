// The rules and the keys, on one screen.
import extra/term_ui as ui
import ./look

const heading_width = 10

pub fn show(target: Size) {
  ui.column(width: :at_most(100), height: :fill, padding: (1, 0), () => {
    ui.text(
      "The session is nearly over. You have nine promises, and room for three bills.",
      style: look.strong,
    )
    ui.label("")
    topic(
      "To win",
      "Pass all three, no two with the same factions in favor, and score {target} points from the clauses that take effect.",
    )
    topic(
      "Votes",
      "A faction adds up its column for the bill's clauses and the bills already passed, and votes aye if that's above 0. If its column says veto for any clause in the bill, that faction votes no. Nobody votes for a bill with no clauses, or with only stuck or unpaid ones.",
    )
    topic(
      "Funding",
      "$$ doubles a clause's cost and every feeling about it, for one more point. $$$ triples them, for two.",
    )
    topic("Needs", "Some clauses are stuck unless an earlier bill enacts another.")
    topic(
      "Budget",
      "Clauses are paid for bill by bill, from the top. One that's stuck or unpaid is moot: it scores nothing, and only a veto on it counts.",
    )
    topic("Whip", "Finds the fewest changes to your draft that win, or beat your best.")
    ui.label("")
    keys([("arrows", "move (or h j k l)"), ("w", "tip: the whip names a clause")])
    keys([("1 2 3", "put the clause in that bill"), ("W", "tip: the whip changes it")])
    keys([("Space", "put it here, or take it out"), ("c", "clue: the clerk places it")])
    keys([("0", "shelve it"), ("S", "show the clerk's solution")])
    keys([("+ -", "fund it more, or less"), ("Enter", "call the vote")])
    keys([("u", "undo"), ("?", "these rules")])
    keys([("b", "bring back your best draft")])
  })
}

fn topic(heading: Str, text: Str) {
  ui.row(() => {
    look.cell(heading, heading_width, look.strong)
    ui.text(text, width: :fill)
  })
}

fn keys(row: [(Str, Str)]) {
  ui.row(() => {
    for (key, action) in row {
      look.cell(key, heading_width, look.accent)
      look.cell(action, 29)
    }
  })
}
