// Finds the best route to a win, among the billion drafts. It chooses a plan first and then the
// bills, each a clause at a time, and gives up on a choice as soon as nothing can come of it.
import ./agenda { BillId, ClauseId, Draft, Funding, Placement, blank_draft, clause_count }
import ./forecast { Appeals, Forecast, appeals_of, ayes_in }
import ./passage { Session, hold_votes }
import ./plan { Plan, law_in }
import ./puzzle { Puzzle, is_win }
import ./route { Route, change_count, is_change, outranks }

part proofs/search

// The order of these two only affects speed, since an early find rules out more of what follows.
const law_choices: [Funding?; 4] = [:lavish, :fair, :lean, none]
const bill_choices: [BillId?; 4] = [none, 0, 1, 2]

// How many clauses have been decided, from the top.
type Depth = Int where 0 <= it <= clause_count

type Search { puzzle: read Puzzle, mine: Draft, min_score: Int }

// A finished plan, whose clauses are to be put in bills.
data Job { plan: Plan, appeals: Appeals, urgencies: [Int; clause_count] }

// A draft that's partly placed. `bound` has the other clauses on the shelf, and counts only the
// changes that are certain, so no way of finishing the draft is better.
data Sketch { bound: Route, is_placed: [Bool; clause_count], forecast: Forecast }

// Returns none if no draft wins with that score or more.
pub fn best_route(puzzle: Puzzle, mine: Draft, min_score: Int) -> Route? {
  // The route is to a win that scores enough, and its score and its count of changes are true.
  claim if result is some(route) {
    wins_with(puzzle, route.draft, min_score) and route == route_to(puzzle, mine, route.draft)
  }

  // No such win is missed, and none is nearer, or as near and ahead on a tie.
  claim every rival: Draft {
    if wins_with(puzzle, rival, min_score) { holds_off(result, route_to(puzzle, mine, rival)) }
  }

  var best: Route? = none
  search = Search { puzzle, mine, min_score }
  search.choose_laws(edit best, Plan(puzzle.session), 0, 0)
  proof tidy_rivals_are_enough(search, best)
  best
}

// Returns the highest score of any winning draft.
pub fn best_possible(puzzle: Puzzle) -> Int {
  claim is_best_possible(puzzle, result)

  var draft = copy puzzle.solution, score: Int = hold_votes(puzzle.session, draft).score
  while best_route(puzzle, draft, score + 1) is some(better) {
    draft = better.draft
    score = better.score
  }

  score
}

fn Search.choose_laws(self, edit best: Route?, plan: Plan, changes: Int, id: Depth) {
  proved require plan.adds_up(@puzzle.session, id) and changes == @forced_changes(plan, id)

  claim @improves(old best, best)
  claim every rival: Draft {
    if @is_candidate(plan, id, rival) { @is_covered(best, rival) }
  }

  session = @puzzle.session
  bound = Route { draft: blank_draft, score: plan.score, changes }
  proof a_plan_is_a_bound(self, plan, id, bound)
  if plan.cost > session.budget or not @is_worth_trying(bound, best) { return }
  if id == clause_count {
    appeals = appeals_of(session.chamber, plan)
    job = Job { plan, appeals, urgencies: urgencies(session, plan, appeals) }
    sketch = Sketch { bound, is_placed: [false; clause_count], forecast: Forecast(appeals) }
    proof a_blank_sketch_adds_up(self, job, sketch)
    return @choose_bills(edit best, job, sketch)
  }

  for at, law in law_choices {
    invariant every rival: Draft {
      if @is_candidate(plan, id, rival) and law_choices[..at].has(law_in(session, rival, id)) {
        @is_covered(best, rival)
      }
    }

    next = plan.deciding(session, id, law)
    proof one_more_law(self, plan, next, id)
    @choose_laws(edit best, next, changes + Int(next.forces_change(@mine, id)), id + 1)
  }
}

fn Search.choose_bills(self, edit best: Route?, job: Job, sketch: Sketch) {
  proved require @adds_up(job, sketch)

  claim @improves(old best, best)
  claim every rival: Draft {
    if @could_become(job, sketch, rival) { @is_covered(best, rival) }
  }

  proof a_sketch_is_a_bound(self, job, sketch)
  if not @is_worth_trying(sketch.bound, best) { return }
  id = job.most_urgent(sketch.is_placed) else {
    proof a_finished_sketch_is_its_draft(self, job, sketch)
    outcome = hold_votes(@puzzle.session, sketch.bound.draft)
    if is_win(outcome, @puzzle.target) and outcome.score == sketch.bound.score {
      best = sketch.bound
    }

    return
  }

  for at, bill in bill_choices {
    invariant every rival: Draft {
      if @could_become(job, sketch, rival) and bill_choices[..at].has(rival[id].bill) {
        @is_covered(best, rival)
      }
    }

    @try_bill(edit best, job, sketch, id, bill)
  }
}

fn Search.try_bill(self, edit best: Route?, job: Job, sketch: Sketch, id: ClauseId, bill: BillId?) {
  proved require @adds_up(job, sketch) and not sketch.is_placed[id]

  claim @improves(old best, best)
  claim every rival: Draft {
    if @could_become(job, sketch, rival) and rival[id].bill == bill { @is_covered(best, rival) }
  }

  session = @puzzle.session
  var draft = copy sketch.bound.draft, is_placed = copy sketch.is_placed
  draft[id].bill = bill
  is_placed[id] = true
  proof the_plan_permits(self, job, sketch, id, draft)
  if bill is none and job.plan.laws[id] is not none { return }
  if not job.plan.meets_needs(session, draft) { return }

  forecast = sketch.forecast.placing(job.appeals[id], bill)
  proof the_forecast_permits(self, job, sketch, id, bill, forecast, is_placed)
  if not forecast.could_win(session.chamber, is_complete: not is_placed.has(false)) { return }

  for at, funding in Funding.all {
    invariant every rival: Draft {
      if @could_become(job, sketch, rival)
          and rival[id].bill == bill
          and Int(rival[id].funding) < at {
        @is_covered(best, rival)
      }
    }

    draft[id] = Placement { bill, funding }
    if not job.plan.allows(session, id, draft[id]) { continue }

    is_extra = is_change(@mine[id], draft[id]) and not job.plan.forces_change(@mine, id)
    bound = Route { draft, score: job.plan.score, changes: sketch.bound.changes + Int(is_extra) }
    next = Sketch { bound, is_placed, forecast }
    proof one_more_placed(self, job, sketch, next, id)
    @choose_bills(edit best, job, next)
  }
}

fn Search.is_worth_trying(self, bound: Route, best: Route?) -> Bool {
  claim result == (bound.score >= max(@min_score, @puzzle.target) and not holds_off(best, bound))

  if bound.score < @min_score or bound.score < @puzzle.target { return false }
  if best is some(route) { bound.is_better_than(route) } else { true }
}

// The clauses that rule out the most are placed first, which makes the slowest sessions ten times
// as fast. Those are the laws that need or are needed, and then the ones that sway the most seats.
fn urgencies(session: Session, plan: Plan, appeals: Appeals) -> [Int; clause_count] {
  var urgency = [0; clause_count]
  for id, clause in session.clauses {
    if plan.laws[id] is none { continue }

    for at, bloc in session.chamber { urgency[id] += bloc.seats * min(appeals[id][at].abs(), 6) }
    if clause.needs is some(needed) {
      urgency[id] += 1000
      urgency[needed] += 1000
    }
  }

  urgency
}

// Returns none once every clause is placed.
fn Job.most_urgent(self, is_placed: [Bool; clause_count]) -> ClauseId? {
  claim if result is some(id) { not is_placed[id] } else { not is_placed.has(false) }

  var found: ClauseId? = none
  for id in 0..clause_count {
    if is_placed[id] or (found is some(other) and @urgencies[other] >= @urgencies[id]) { continue }
    found = id
  }

  found
}

pub spec fn wins_with(puzzle: Puzzle, draft: Draft, min_score: Int) -> Bool {
  is_win(hold_votes(puzzle.session, draft), puzzle.target)
    and hold_votes(puzzle.session, draft).score >= min_score
}

// Some draft wins with this score, and none wins with more.
pub spec fn is_best_possible(puzzle: Puzzle, score: Int) -> Bool {
  any draft: Draft { wins_with(puzzle, draft, score) }
    and every draft: Draft { not wins_with(puzzle, draft, score + 1) }
}

pub spec fn route_to(puzzle: Puzzle, mine: Draft, draft: Draft) -> Route {
  Route {
    draft,
    score: hold_votes(puzzle.session, draft).score,
    changes: change_count(mine, draft),
  }
}

pub spec fn holds_off(best: Route?, rival: Route) -> Bool {
  best is some(route) and not outranks(rival, route)
}
