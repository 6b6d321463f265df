// The verdict on the player's draft or the clerk's, and the chamber as it voted on each bill.
import extra/term_ui as ui
import extra/tui { Color, Frame, Run, Style }
import ./agenda { BillId, bill_count, clause_count }
import ./app { App }
import ./chamber { Ballots, Chamber, faction_count, seat_count }
import ./fate { fate_of }
import ./look
import ./passage { Outcome }
import ./puzzle { is_win, majority_count }

const faction_colors: [Color; faction_count] = [:cyan, :yellow, :magenta, :green, :blue]

const floor_plan = [
  "       ooooooooooo       ",
  "    ooooooooooooooooo    ",
  "  ooooooooooooooooooooo  ",
  " ooooooooo     ooooooooo ",
  "oooooooo         oooooooo",
  "oooooooo         oooooooo",
]

const floor_width = floor_plan[0].size
const seats = seats_from_left_to_right()

// Returns each seat's column and row, ordered by angle so that a faction sits in a wedge.
fn seats_from_left_to_right() -> List<(Int, Int)> {
  var found = List<(Int, Int)>()
  for row, line in floor_plan {
    for column, mark in line.bytes {
      if mark == 'o' { found.push((column, row)) }
    }
  }

  found.sorted_by(((column, row)) => F64(column - floor_width / 2) / F64(floor_plan.size - row))
}

pub fn show(app: App, outcome: Outcome) {
  ui.column(height: :fill, padding: (1, 1), () => {
    style = if is_win(outcome, app.puzzle.target) { look.good } else { look.bad }
    ui.label(headline(app, outcome), style: Style { ..style, bold: true }, align: :center)
    ui.label(best_scores(app), align: :center)
    ui.row(() => {
      for bill in 0..bill_count {
        ui.spacer()
        ui.column(width: :fixed(floor_width + 1), () => bill_report(app, outcome, bill))
      }

      ui.spacer()
    })
  })
}

fn headline(app: App, outcome: Outcome) -> Text {
  // The player is told of a win just when there is one.
  claim result.starts_with("Not yet") == not is_win(outcome, app.puzzle.target)

  // Any win in the player's own table is the player's, however it got there.
  claim result.starts_with("You win!")
    == (is_win(outcome, app.puzzle.target) and app.visit.screen is not :solution)

  // The clerk is credited only on the solution's screen, and only with the clerk's own draft.
  claim result.starts_with("The clerk")
    == (is_win(outcome, app.puzzle.target) and app.visit.screen is :solution)
  claim if result.starts_with("The clerk") { app.shown_draft() == app.puzzle.solution }

  // It owns up to every clue and every tip.
  claim if result.starts_with("You win!") {
    result.ends_with(", with {help_taken(app.work.clue_count(), app.work.tips)}.")
  }

  kept = "{outcome.is_law.count(is_law => is_law)} of {clause_count} promises kept"
  if is_win(outcome, app.puzzle.target) {
    if app.visit.screen is :solution {
      return "The clerk saves the day: {kept}, for {outcome.score} points."
    }

    "You win! {kept}, for {outcome.score} points, with {help_taken(app.work.clue_count(), app.work.tips)}."
  } else if outcome.readings.any(reading => not reading.passed()) {
    "Not yet: {kept}, but all three bills must pass."
  } else if majority_count(outcome) < bill_count {
    "Not yet: {kept}, but each bill needs a different majority."
  } else {
    shortfall = app.puzzle.target - outcome.score
    "Not yet: {kept}, but you're {shortfall.with_noun("point", "points")} short."
  }
}

fn help_taken(clues: Size, tips: Size) -> Text {
  claim if clues > 0 { result.starts_with(clues.with_noun("clue", "clues")) }
  claim if tips > 0 { result.ends_with(tips.with_noun("tip", "tips")) }

  match (clues, tips) {
    (0, 0) => "no clues"
    (_, 0) => clues.with_noun("clue", "clues")
    (0, _) => tips.with_noun("tip", "tips")
    else => "{clues.with_noun("clue", "clues")} and {tips.with_noun("tip", "tips")}"
  }
}

fn best_scores(app: App) -> Text {
  so_far = if app.work.best is some(best) { "{best.score}" } else { "none" }
  "Best so far: {so_far}. Best possible: {app.best_possible}."
}

fn bill_report(app: App, outcome: Outcome, bill: BillId) {
  session = app.puzzle.session
  reading = outcome.readings[bill]
  ui.canvas(height: :fixed(floor_plan.size + 1), (edit frame) => {
    draw_members(edit frame, session.chamber, reading.ballots)
    count = "{reading.division.ayes}-{reading.division.noes}"
    frame.put((floor_width - count.size) / 2, floor_plan.size - 1, count, look.strong)
  })

  (word, style) = if reading.passed() { ("passes", look.good) } else { ("falls", look.bad) }
  ui.label(
    "Bill {look.numerals[bill]} {word}",
    style: Style { ..style, bold: true },
    align: :center,
  )
  ui.styled_text(coalition(session.chamber, reading.ballots), align: :center)
  draft = app.shown_draft()
  for id, clause in session.clauses {
    if draft[id].bill != some(bill) { continue }

    result = fate_of(draft, outcome, id)
    funding = draft[id].funding
    gain = if result is :law { look.signed(clause.points(funding)) } else { "{result.word}" }
    ui.label(
      "{clause.title.pad_end(11)}{look.coins(funding)}{gain.pad_start(7)}",
      style: result.style,
      align: :center,
    )
  }
}

fn draw_members(edit frame: Frame, factions: Chamber, ballots: Ballots) {
  require seat_count(factions) == seats.size

  var seated = 0
  for id, bloc in factions {
    is_aye = ballots[id].is_aye()
    for (column, row) in seats[seated..seated + bloc.seats] {
      frame.put(column, row, if is_aye { "●" } else { "·" }, Style { color: faction_colors[id] })
    }

    seated += bloc.seats
  }
}

fn coalition(factions: Chamber, ballots: Ballots) -> List<Run> {
  var runs = List<Run>()
  for id, bloc in factions {
    if ballots[id].is_aye() {
      runs.push(Run { text: "{bloc.name} ", style: Style { color: faction_colors[id] } })
    }
  }

  if runs.is_empty() {
    runs.push(Run { text: "nobody in favor", style: look.muted })
  }

  runs
}
