// Finds the best route to a win, among the billion drafts. It chooses a plan first and then the
// bills, each a clause at a time, and gives up on a choice as soon as nothing can come of it.
import ./agenda { Draft, Funding, Placement, blank_draft, clause_count }
import ./forecast { Appeals, Forecast, appeals_of }
import ./passage { hold_votes }
import ./plan { Plan }
import ./puzzle { Puzzle, is_win }
import ./route { Route, is_change }

// The order of these two only affects speed, since an early find rules out more of what follows.
const fundings: [Funding?; 4] = [:lavish, :fair, :lean, none]

const placements: [Placement; 10] = [
  Placement { bill: none },
  Placement { bill: 0, funding: :lean },
  Placement { bill: 0, funding: :fair },
  Placement { bill: 0, funding: :lavish },
  Placement { bill: 1, funding: :lean },
  Placement { bill: 1, funding: :fair },
  Placement { bill: 1, funding: :lavish },
  Placement { bill: 2, funding: :lean },
  Placement { bill: 2, funding: :fair },
  Placement { bill: 2, funding: :lavish },
]

// How many clauses have been decided, from the top.
type Depth = Int where 0 <= it <= clause_count

type Search { puzzle: read Puzzle, mine: Draft, min_score: Int }

// Returns none if no draft wins with that score or more.
pub fn best_route(puzzle: Puzzle, mine: Draft, min_score: Int) -> Route? {
  var best: Route? = none
  Search { puzzle, mine, min_score }.choose_laws(edit best, Plan(puzzle.session), 0, 0)
  best
}

fn Search.choose_laws(self, edit best: Route?, plan: Plan, changes: Int, id: Depth) {
  session = @puzzle.session
  bound = Route { draft: blank_draft, score: plan.score, changes }
  if plan.cost > session.budget or not @is_worth_trying(bound, best) { return }
  if id == clause_count {
    appeals = appeals_of(session.chamber, plan)
    return @choose_bills(edit best, plan, appeals, Forecast(appeals), bound, 0)
  }

  for funding in fundings {
    next = plan.deciding(session, id, funding)
    @choose_laws(edit best, next, changes + Int(next.forces_change(@mine, id)), id + 1)
  }
}

// `bound` has the clauses from `id` down on the shelf, and counts only the changes that are
// certain. So no way of finishing it is better.
fn Search.choose_bills(
  self,
  edit best: Route?,
  plan: Plan,
  appeals: Appeals,
  forecast: Forecast,
  bound: Route,
  id: Depth,
) {
  session = @puzzle.session
  if not @is_worth_trying(bound, best) or not plan.meets_needs(session, bound.draft) { return }
  if not forecast.could_win(session.chamber, is_complete: id == clause_count) { return }
  if id == clause_count {
    outcome = hold_votes(session, bound.draft)
    if is_win(outcome, @puzzle.target) and outcome.score == bound.score { best = bound }
    return
  }

  for placement in placements {
    if not plan.allows(session, id, placement) { continue }

    var next = bound
    next.draft[id] = placement
    next.changes += Int(is_change(@mine[id], placement) and not plan.forces_change(@mine, id))
    outlook = forecast.placing(appeals[id], placement.bill)
    @choose_bills(edit best, plan, appeals, outlook, next, id + 1)
  }
}

fn Search.is_worth_trying(self, bound: Route, best: Route?) -> Bool {
  if bound.score < @min_score or bound.score < @puzzle.target { return false }
  if best is some(route) { bound.is_better_than(route) } else { true }
}
