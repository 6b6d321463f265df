// The rules and the keys, on one screen.
import extra/term_ui as ui
import ./look

const heading_width = 10

pub fn show(target: Size) {
  ui.column(width: :at_most(100), height: :fill, padding: (1, 1), () => {
    ui.text(
      "The session is nearly over. You have nine promises, and room for three bills.",
      style: look.strong,
    )
    ui.label("")
    topic(
      "To win",
      "Pass all three, no two with the same factions in favor, and score {target} points from the clauses that take effect.",
    )
    topic(
      "Votes",
      "A faction adds up its column for the bill's clauses and the bills already passed, and votes aye if that's above 0. If its column says veto for any clause in the bill, that faction votes no. Nobody votes for a bill with no clauses, or with only stuck or unpaid ones.",
    )
    topic(
      "Funding",
      "$$ doubles a clause's cost and every feeling about it, for one more point. $$$ triples them, for two.",
    )
    topic("Needs", "Some clauses are stuck unless an earlier bill enacts another.")
    topic(
      "Budget",
      "Clauses are paid for bill by bill, from the top. One that's stuck or unpaid is moot: it scores nothing, and only a veto on it counts.",
    )
    ui.label("")
    keys(("arrows", "move (or h j k l)"), ("u", "undo"))
    keys(("1 2 3", "put the clause in that bill"), ("c", "clue: the clerk places it"))
    keys(("Space", "put it here, or take it out"), ("S", "show the clerk's solution"))
    keys(("0", "shelve it"), ("Enter", "call the vote"))
    keys(("+ -", "fund it more, or less"), ("?", "these rules"))
  })
}

fn topic(heading: Str, text: Str) {
  ui.row(() => {
    look.cell(heading, heading_width, look.strong)
    ui.text(text, width: :fill)
  })
}

fn keys(left: (Str, Str), right: (Str, Str)) {
  ui.row(() => {
    for (key, action) in [left, right] {
      look.cell(key, heading_width, look.accent)
      look.cell(action, 29)
    }
  })
}
