// Why the search misses nothing. Each step claims that any rival draft which agrees with the
// choices so far is covered, meaning that the best route found is at least as good.
part of search

spec fn Search.qualifies(self, draft: Draft) -> Bool {
  opaque

  wins_with(@puzzle, draft, @min_score)
}

spec fn Search.route_to(self, draft: Draft) -> Route {
  opaque

  route_to(@puzzle, @mine, draft)
}

spec fn Search.is_covered(self, best: Route?, rival: Draft) -> Bool {
  holds_off(best, @route_to(rival))
}

spec fn Search.improves(self, before: Route?, after: Route?) -> Bool {
  after == before
    or (after is some(route)
      and @qualifies(route.draft)
      and route == @route_to(route.draft)
      and not holds_off(before, route))
}

// Whether giving up on `bound` would be right for the rival too.
spec fn Search.is_bound(self, bound: Route, rival: Draft) -> Bool {
  bound.score >= max(@min_score, @puzzle.target) and not outranks(@route_to(rival), bound)
}

// The search only tries lean funding on the shelf.
spec fn is_tidy(draft: Draft) -> Bool {
  every placement in draft { placement.bill is not none or placement.funding is :lean }
}

spec fn tidied(draft: Draft) -> Draft {
  claim is_tidy(result) and passage.differ_only_on_the_shelf(draft, result)

  var tidy = draft
  for id in 0..clause_count {
    if tidy[id].bill is none { tidy[id].funding = :lean }
  }

  tidy
}

proof fn tidy_rivals_are_enough(search: Search, best: Route?) {
  require every rival: Draft {
    if search.qualifies(rival) and is_tidy(rival) { search.is_covered(best, rival) }
  }

  claim every rival: Draft {
    if wins_with(search.puzzle, rival, search.min_score) {
      holds_off(best, route_to(search.puzzle, search.mine, rival))
    }
  } by {
    route.the_shelf_is_no_change(search.mine, rival, tidied(rival))
    puzzle.the_shelf_wins_nothing(search.puzzle, rival, tidied(rival))
    prove search.qualifies(tidied(rival)) and search.is_covered(best, tidied(rival))
  }
}

spec fn Search.is_candidate(self, plan: Plan, end: Int, rival: Draft) -> Bool {
  @qualifies(rival) and is_tidy(rival) and plan.describes(@puzzle.session, rival, end)
}

spec fn Search.forced_changes(self, plan: Plan, end: Int) -> Int {
  range_list(0, clause_count).sum(id => Int(id < end and plan.forces_change(@mine, id)))
}

proof fn one_more_law(search: Search, before: Plan, after: Plan, id: ClauseId) {
  require every other in 0..clause_count { other == id or after.laws[other] == before.laws[other] }

  claim search.forced_changes(after, id + 1)
    == search.forced_changes(before, id) + Int(after.forces_change(search.mine, id))

  sum_differs_at(
    range_list(0, clause_count),
    id,
    other => Int(other < id + 1 and after.forces_change(search.mine, other)),
    other => Int(other < id and before.forces_change(search.mine, other)),
  )
}

proof fn a_plan_is_a_bound(search: Search, choices: Plan, end: Int, bound: Route) {
  require choices.adds_up(search.puzzle.session, end)
  require bound.draft == blank_draft and bound.score == choices.score
  require bound.changes == search.forced_changes(choices, end)

  claim every rival: Draft {
    if search.is_candidate(choices, end, rival) {
      choices.cost <= search.puzzle.session.budget and search.is_bound(bound, rival)
    }
  } by {
    plan.totals_are_bounds(choices, search.puzzle.session, rival, end)
    route.lower_digits_come_first(bound.draft, rival)
    prove every id in 0..clause_count {
      if id < end and choices.forces_change(search.mine, id) {
        is_change(search.mine[id], rival[id])
      }
    } by {
      plan.a_forced_change_is_made(choices, search.puzzle.session, search.mine, rival, id)
    }

    prove bound.changes <= change_count(search.mine, rival)
  }
}

spec fn Search.certain_change(self, job: Job, sketch: Sketch, id: ClauseId) -> Int {
  Int(
    if sketch.is_placed[id] {
      is_change(@mine[id], sketch.bound.draft[id])
    } else {
      job.plan.forces_change(@mine, id)
    }
  )
}

spec fn Search.adds_up(self, job: Job, sketch: Sketch) -> Bool {
  opaque

  job.plan.adds_up(@puzzle.session, clause_count)
    and forecast.are_appeals_of(job.appeals, @puzzle.session.chamber, job.plan)
    and sketch.forecast.adds_up(job.appeals, sketch.bound.draft, sketch.is_placed)
    and sketch.bound.score == job.plan.score
    and sketch.bound.changes
      == range_list(0, clause_count).sum(id => @certain_change(job, sketch, id))
    and every id in 0..clause_count { sketch.is_placed[id] or sketch.bound.draft[id].bill is none }
}

spec fn Search.could_become(self, job: Job, sketch: Sketch, rival: Draft) -> Bool {
  @is_candidate(job.plan, clause_count, rival) and every id in 0..clause_count {
    not sketch.is_placed[id] or sketch.bound.draft[id] == rival[id]
  }
}

proof fn a_blank_sketch_adds_up(search: Search, job: Job, sketch: Sketch) {
  require job.plan.adds_up(search.puzzle.session, clause_count)
  require forecast.are_appeals_of(job.appeals, search.puzzle.session.chamber, job.plan)
  require sketch.forecast.adds_up(job.appeals, sketch.bound.draft, sketch.is_placed)
  require sketch.bound.draft == blank_draft and sketch.is_placed == [false; clause_count]
  require sketch.bound.score == job.plan.score
    and sketch.bound.changes == search.forced_changes(job.plan, clause_count)

  claim search.adds_up(job, sketch)
}

proof fn a_sketch_is_a_bound(search: Search, job: Job, sketch: Sketch) {
  require search.adds_up(job, sketch)

  claim every rival: Draft {
    if search.could_become(job, sketch, rival) { search.is_bound(sketch.bound, rival) }
  } by {
    plan.totals_are_bounds(job.plan, search.puzzle.session, rival, clause_count)
    route.lower_digits_come_first(sketch.bound.draft, rival)

    sum_le(
      range_list(0, clause_count),
      id => search.certain_change(job, sketch, id),
      id => Int(is_change(search.mine[id], rival[id])),
    )
  }
}

proof fn a_finished_sketch_is_its_draft(search: Search, job: Job, sketch: Sketch) {
  require search.adds_up(job, sketch) and not sketch.is_placed.has(false)

  claim sketch.bound.changes == change_count(search.mine, sketch.bound.draft)
  claim every rival: Draft {
    if search.could_become(job, sketch, rival) {
      rival == sketch.bound.draft
        and sketch.bound.score == hold_votes(search.puzzle.session, rival).score
    }
  } by {
    plan.totals_are_bounds(job.plan, search.puzzle.session, rival, clause_count)
  }
}

proof fn the_plan_permits(search: Search, job: Job, sketch: Sketch, id: ClauseId, draft: Draft) {
  require search.adds_up(job, sketch)
  require every other in 0..clause_count {
    other == id or draft[other] == sketch.bound.draft[other]
  }

  claim every rival: Draft {
    if search.could_become(job, sketch, rival) and rival[id].bill == draft[id].bill {
      job.plan.allows(search.puzzle.session, id, rival[id])
        and job.plan.meets_needs(search.puzzle.session, draft)
    }
  } by {
    plan.a_placement_is_allowed(job.plan, search.puzzle.session, rival, id)
    plan.needs_are_met(job.plan, search.puzzle.session, rival, draft)
  }
}

proof fn the_forecast_permits(
  search: Search,
  job: Job,
  sketch: Sketch,
  id: ClauseId,
  bill: BillId?,
  next: Forecast,
  is_placed: [Bool; clause_count],
) {
  require search.adds_up(job, sketch) and not sketch.is_placed[id]
  require next.follows(sketch.forecast, job.appeals[id], bill)
  require every other in 0..clause_count {
    is_placed[other] == (sketch.is_placed[other] or other == id)
  }

  spec session = search.puzzle.session
  claim every rival: Draft {
    if search.could_become(job, sketch, rival) and rival[id].bill == bill {
      next.leaves_open(
        session.chamber,
        not is_placed.has(false),
        ayes_in(hold_votes(session, rival)),
      )
    }
  } by {
    forecast.only_placed_bills_count(
      sketch.forecast, job.appeals, sketch.bound.draft, rival, sketch.is_placed,
    )
    forecast.still_adds_up(
      sketch.forecast, next, job.appeals, rival, sketch.is_placed, is_placed, id,
    )
    forecast.a_win_is_left_open(
      next, session, search.puzzle.target, job.plan, job.appeals, rival, is_placed,
    )
  }
}

proof fn one_more_placed(search: Search, job: Job, sketch: Sketch, next: Sketch, id: ClauseId) {
  require search.adds_up(job, sketch) and not sketch.is_placed[id] and next.is_placed[id]
  require job.plan.allows(search.puzzle.session, id, next.bound.draft[id])
  require next.forecast.follows(sketch.forecast, job.appeals[id], next.bound.draft[id].bill)
  require next.bound.score == job.plan.score
  require next.bound.changes
    == sketch.bound.changes + Int(
      is_change(search.mine[id], next.bound.draft[id])
        and not job.plan.forces_change(search.mine, id)
    )
  require every other in 0..clause_count {
    other == id
      or (next.is_placed[other] == sketch.is_placed[other]
        and next.bound.draft[other] == sketch.bound.draft[other])
  }

  claim search.adds_up(job, next)

  forecast.only_placed_bills_count(
    sketch.forecast, job.appeals, sketch.bound.draft, next.bound.draft, sketch.is_placed,
  )
  forecast.still_adds_up(
    sketch.forecast, next.forecast, job.appeals, next.bound.draft, sketch.is_placed, next.is_placed,
    id,
  )
  sum_differs_at(
    range_list(0, clause_count),
    id,
    other => search.certain_change(job, sketch, other),
    other => search.certain_change(job, next, other),
  )
}
