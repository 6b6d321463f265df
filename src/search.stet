// Finds the best route to a win, among the billion drafts. It chooses a plan first and then the
// bills, each a clause at a time, and gives up on a choice as soon as nothing can come of it.
import ./agenda { BillId, ClauseId, Draft, Funding, Placement, blank_draft, clause_count }
import ./forecast { Appeals, Forecast, appeals_of }
import ./passage { Session, hold_votes }
import ./plan { Plan }
import ./puzzle { Puzzle, is_win }
import ./route { Route, is_change }

// The order of these two only affects speed, since an early find rules out more of what follows.
const law_choices: [Funding?; 4] = [:lavish, :fair, :lean, none]
const bill_choices: [BillId?; 4] = [none, 0, 1, 2]

// How many clauses have been decided, from the top.
type Depth = Int where 0 <= it <= clause_count

type Search { puzzle: read Puzzle, mine: Draft, min_score: Int }

// A finished plan, whose clauses are to be put in bills.
data Job { plan: Plan, appeals: Appeals, urgencies: [Int; clause_count] }

// A draft that's partly placed. `bound` has the other clauses on the shelf, and counts only the
// changes that are certain, so no way of finishing the draft is better.
data Sketch { bound: Route, is_placed: [Bool; clause_count], forecast: Forecast }

// Returns none if no draft wins with that score or more.
pub fn best_route(puzzle: Puzzle, mine: Draft, min_score: Int) -> Route? {
  var best: Route? = none
  Search { puzzle, mine, min_score }.choose_laws(edit best, Plan(puzzle.session), 0, 0)
  best
}

// Returns the highest score of any winning draft.
pub fn best_possible(puzzle: Puzzle) -> Int {
  var draft = copy puzzle.solution, score: Int = hold_votes(puzzle.session, draft).score
  while best_route(puzzle, draft, score + 1) is some(better) {
    draft = better.draft
    score = better.score
  }

  score
}

fn Search.choose_laws(self, edit best: Route?, plan: Plan, changes: Int, id: Depth) {
  session = @puzzle.session
  bound = Route { draft: blank_draft, score: plan.score, changes }
  if plan.cost > session.budget or not @is_worth_trying(bound, best) { return }
  if id == clause_count {
    appeals = appeals_of(session.chamber, plan)
    job = Job { plan, appeals, urgencies: urgencies(session, plan, appeals) }
    sketch = Sketch { bound, is_placed: [false; clause_count], forecast: Forecast(appeals) }
    return @choose_bills(edit best, job, sketch)
  }

  for law in law_choices {
    next = plan.deciding(session, id, law)
    @choose_laws(edit best, next, changes + Int(next.forces_change(@mine, id)), id + 1)
  }
}

fn Search.choose_bills(self, edit best: Route?, job: Job, sketch: Sketch) {
  session = @puzzle.session
  if not @is_worth_trying(sketch.bound, best) { return }
  id = job.most_urgent(sketch.is_placed) else {
    outcome = hold_votes(session, sketch.bound.draft)
    if is_win(outcome, @puzzle.target) and outcome.score == sketch.bound.score {
      best = sketch.bound
    }

    return
  }

  var next = sketch
  next.is_placed[id] = true
  for bill in bill_choices {
    if bill is none and job.plan.laws[id] is not none { continue }

    next.bound.draft[id].bill = bill
    if not job.plan.meets_needs(session, next.bound.draft) { continue }

    next.forecast = sketch.forecast.placing(job.appeals[id], bill)
    if not next.forecast.could_win(session.chamber, is_complete: not next.is_placed.has(false)) {
      continue
    }

    for funding in Funding.all {
      placement = Placement { bill, funding }
      if not job.plan.allows(session, id, placement) { continue }

      is_extra = is_change(@mine[id], placement) and not job.plan.forces_change(@mine, id)
      next.bound.draft[id] = placement
      next.bound.changes = sketch.bound.changes + Int(is_extra)
      @choose_bills(edit best, job, next)
    }
  }
}

fn Search.is_worth_trying(self, bound: Route, best: Route?) -> Bool {
  if bound.score < @min_score or bound.score < @puzzle.target { return false }
  if best is some(route) { bound.is_better_than(route) } else { true }
}

// The clauses that rule out the most are placed first, which makes the slowest sessions ten times
// as fast. Those are the laws that need or are needed, and then the ones that sway the most seats.
fn urgencies(session: Session, plan: Plan, appeals: Appeals) -> [Int; clause_count] {
  var urgency = [0; clause_count]
  for id, clause in session.clauses {
    if plan.laws[id] is none { continue }

    for at, bloc in session.chamber { urgency[id] += bloc.seats * min(appeals[id][at].abs(), 6) }
    if clause.needs is some(needed) {
      urgency[id] += 1000
      urgency[needed] += 1000
    }
  }

  urgency
}

// Returns none once every clause is placed.
fn Job.most_urgent(self, is_placed: [Bool; clause_count]) -> ClauseId? {
  var found: ClauseId? = none
  for id in 0..clause_count {
    if is_placed[id] or (found is some(other) and @urgencies[other] >= @urgencies[id]) { continue }
    found = id
  }

  found
}
