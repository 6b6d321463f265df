// A slow model of the whip's goal, which tries every draft within a few changes. It mustn't call
// the search, or the game's own ranking of routes.
import ./agenda { Draft, Funding, Placement }
import ./passage { hold_votes }
import ./puzzle { Puzzle, is_win }

pub data Goal { draft: Draft, score: Int, changes: Int }

// Empties the shelf of its funding, which doesn't matter.
pub fn tidied(draft: Draft) -> Draft {
  var tidy = copy draft
  for edit placement in tidy {
    if placement.bill is none { placement.funding = :lean }
  }

  tidy
}

// Returns none if the goal is further away than that, or there's none.
pub fn goal_within(max_changes: Int, puzzle: Puzzle, mine: Draft, min_score: Int) -> Goal? {
  for changes in 0..=max_changes {
    var goal: Goal? = none
    for draft in drafts_at(changes, tidied(mine), 0) {
      outcome = hold_votes(puzzle.session, draft)
      if is_win(outcome, puzzle.target)
          and outcome.score >= min_score
          and outcome.score > (goal?.score else -1) {
        goal = Goal { draft, score: outcome.score, changes }
      }
    }

    if goal is not none { return goal }
  }

  none
}

// Lists the drafts with just so many changes from clause `id` down, in the order that settles ties.
fn drafts_at(changes: Int, draft: Draft, id: Int) -> List<Draft> {
  if changes == 0 { return [draft] }
  if id == 9 { return [] }

  var choices: List<Placement> = [Placement { bill: none }], drafts = List<Draft>()
  for bill in 0..3 {
    for funding in [Funding.lean, :fair, :lavish] { choices.push(Placement { bill, funding }) }
  }

  for placement in choices {
    var next = copy draft
    next[id] = placement
    drafts += drafts_at(if next == draft { changes } else { changes - 1 }, next, id + 1)
  }

  drafts
}
