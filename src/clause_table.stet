// The table of clauses against bills, with every faction's preferences beside it.
import extra/term_ui as ui
import extra/tui { Style }
import ./agenda { BillId, ClauseId, Funding, bill_count, clause_count }
import ./app { App }
import ./chamber { Chamber }
import ./faction { Stance, Temper }
import ./fate { fate_of }
import ./look { bill_width, bills_start, cell }
import ./passage { Outcome }

const needs_width = 6
const title_width = bills_start - needs_width
const cost_width = 5
const points_width = 4
const stances_start = bills_start + bill_count * bill_width + cost_width + points_width
const stance_width = 6

pub fn show(app: App, outcome: Outcome) {
  headings(app)
  for id in 0..clause_count { clause_row(app, outcome, id) }

  factions = app.puzzle.session.chamber
  temper_row("for each passed bill that they backed", factions, temper => temper.after_aye)
  temper_row("for each passed bill that they opposed", factions, temper => temper.after_no)
}

fn headings(app: App) {
  ui.row(() => {
    cell("  Clause", title_width, look.strong)
    cell("Needs", needs_width, look.strong)
    look.bill_headings(app.visit.bill)
    cell("Cost", cost_width, look.strong, :right)
    cell("Pts", points_width, look.strong, :right)
    for bloc in app.puzzle.session.chamber { cell(bloc.name, stance_width, look.strong, :right) }
    ui.label("  Fate", style: look.strong)
  })
}

fn clause_row(app: App, outcome: Outcome, id: ClauseId) {
  session = app.puzzle.session
  clause = session.clauses[id]
  funding = app.work.draft[id].funding
  result = fate_of(app.work.draft, outcome, id)
  ui.row(() => {
    if id == app.visit.clause {
      cell("> {clause.title}", title_width, look.accent)
    } else {
      cell("  {clause.title}", title_width)
    }

    needs = if clause.needs is some(other) { look.initial(session.clauses[other]) } else { "" }
    cell(needs, needs_width, if result is :stuck { look.warning } else { look.plain }, :center)
    for bill in 0..bill_count { slot(app, id, bill, result.style) }
    cell("{clause.cost(funding)}", cost_width, look.plain, :right)
    cell("{clause.points(funding)}", points_width, look.plain, :right)
    for bloc in session.chamber { stance_cell(bloc.stances[id], funding) }
    ui.label("  {result.word}", style: result.style)
  })
}

fn slot(app: App, id: ClauseId, bill: BillId, style: Style) {
  placement = app.work.draft[id]
  is_here = placement.bill == some(bill)
  mark = if is_here { look.coins(placement.funding) } else { " · " }
  if id == app.visit.clause and bill == app.visit.bill {
    cell("[{mark}]", bill_width, look.accent)
  } else {
    cell(" {mark} ", bill_width, if is_here { style } else { look.muted })
  }
}

// Shows what the clause is worth to a faction at its present funding.
fn stance_cell(stance: Stance, funding: Funding) {
  match stance {
    :deal_breaker => cell("veto", stance_width, Style { ..look.bad, bold: true }, :right)
    :weighs(_) => amount_cell(stance.appeal(:live(funding)))
  }
}

fn temper_row(label: Str, factions: Chamber, amount: fn(Temper) -> Int) {
  ui.row(() => {
    cell(label, stances_start, look.muted, :right)
    for bloc in factions { amount_cell(amount(bloc.temper)) }
  })
}

fn amount_cell(amount: Int) {
  cell(
    if amount == 0 { "·" } else { look.signed(amount) },
    stance_width,
    look.style_of_sign(amount),
    :right,
  )
}
