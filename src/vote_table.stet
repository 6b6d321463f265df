// Each faction's vote on every bill, and its reasons for the bill under the cursor.
import extra/term_ui as ui
import extra/tui { Style }
import ./agenda { BillId, bill_count }
import ./chamber { ayes_needed }
import ./faction { Ballot }
import ./look { bill_width, bills_start, cell, numerals }
import ./passage { Outcome, Session }
import ./puzzle { repeated_majority }
import ./reasons

const name_width = 12
const seats_width = bills_start - name_width
const gutter = 2
const reasons_start = bills_start + bill_count * bill_width + gutter

pub fn show(session: Session, outcome: Outcome, current: BillId, columns: Size) {
  ui.row(() => {
    cell("  Faction", name_width, look.strong)
    cell("Seats", seats_width, look.strong)
    look.bill_headings(current)
    cell("", gutter)
    ui.label("Their reasons on Bill {numerals[current]}", style: look.strong)
  })

  for id, bloc in session.chamber {
    ui.row(() => {
      cell("  {bloc.name}", name_width)
      cell("{bloc.seats}".pad_start(4), seats_width)
      for reading in outcome.readings { ballot_cell(reading.ballots[id]) }
      cell("", gutter)
      runs = reasons.explain(session, outcome.readings[current], id, columns - reasons_start)
      ui.styled_text(runs, wraps: false)
    })
  }

  ui.row(() => {
    cell("  Ayes (need {ayes_needed(session.chamber)})", bills_start, look.strong)
    for reading in outcome.readings { vote_cell(reading.passed(), "{reading.division.ayes}") }
    cell("", gutter)
    (text, style) = verdict(outcome, current)
    ui.label(text, style: Style { ..style, bold: true })
  })
}

fn ballot_cell(ballot: Ballot) {
  match ballot {
    :nothing_to_enact => cell("  ·", bill_width, look.muted)
    :vetoed => cell(" veto", bill_width, look.bad)
    :weighed(opinion) => vote_cell(ballot.is_aye(), look.signed(opinion))
  }
}

fn vote_cell(is_aye: Bool, number: Str) {
  (mark, style) = if is_aye { ("✓", look.good) } else { ("✗", look.bad) }
  cell(" {mark}{number.pad_start(2)}", bill_width, style)
}

fn verdict(outcome: Outcome, bill: BillId) -> (Text, Style) {
  reading = outcome.readings[bill]
  name = "Bill {numerals[bill]}"
  count = "{reading.division.ayes} to {reading.division.noes}"
  if reading.bill.all(standing => standing is :absent) {
    ("{name} is empty", look.muted)
  } else if reading.ballots.has(:nothing_to_enact) {
    ("{name} would enact nothing", look.warning)
  } else if not reading.passed() {
    ("{name} falls, {count}", look.bad)
  } else if repeated_majority(outcome, bill) is some(earlier) {
    ("{name} passes, but by Bill {numerals[earlier]}'s majority", look.warning)
  } else {
    ("{name} passes, {count}", look.good)
  }
}
