// Why nothing that a plan rules out could be a draft that it describes.
part of plan

// Whether the plan says of the clauses above `end` just what becomes of them in the draft.
pub spec fn Plan.describes(self, session: Session, draft: Draft, end: Int) -> Bool {
  every id in 0..clause_count { id >= end or @laws[id] == law_in(session, draft, id) }
}

pub spec fn law_in(session: Session, draft: Draft, id: ClauseId) -> Funding? {
  if hold_votes(session, draft).is_law[id] { draft[id].funding } else { none }
}

// Whether the score and the cost are right, with the clauses above `end` decided.
pub spec fn Plan.adds_up(self, session: Session, end: Int) -> Bool {
  opaque

  @score == range_list(0, clause_count).sum(id => @points_for(session, end, id))
    and @cost == range_list(0, clause_count).sum(id => @cost_for(session, end, id))
}

spec fn Plan.points_for(self, session: Session, end: Int, id: ClauseId) -> Int {
  if id >= end { return session.clauses[id].points(:lavish) }
  if @laws[id] is some(funding) { session.clauses[id].points(funding) } else { 0 }
}

spec fn Plan.cost_for(self, session: Session, end: Int, id: ClauseId) -> Int {
  if id < end and @laws[id] is some(funding) { session.clauses[id].cost(funding) } else { 0 }
}

proof fn one_more_decided(before: Plan, after: Plan, session: Session, id: ClauseId) {
  require every other in 0..clause_count { other == id or after.laws[other] == before.laws[other] }
  require after.score
    == before.score - before.points_for(session, id, id) + after.points_for(session, id + 1, id)
  require after.cost == before.cost + after.cost_for(session, id + 1, id)

  claim if before.adds_up(session, id) { after.adds_up(session, id + 1) }

  sum_differs_at(
    range_list(0, clause_count),
    id,
    other => before.points_for(session, id, other),
    other => after.points_for(session, id + 1, other),
  )
  sum_differs_at(
    range_list(0, clause_count),
    id,
    other => before.cost_for(session, id, other),
    other => after.cost_for(session, id + 1, other),
  )
}

proof fn totals_bound_the_laws(
  plan: Plan,
  session: Session,
  draft: Draft,
  is_law: [Bool; clause_count],
  end: Int,
) {
  require plan.adds_up(session, end)
  require every id in 0..clause_count {
    id >= end or plan.laws[id] == if is_law[id] { some(draft[id].funding) } else { none }
  }

  claim plan.cost <= cost_of_laws(session, draft, is_law)
  claim plan.score >= points_of_laws(session, draft, is_law)
  claim if end == clause_count {
    plan.cost == cost_of_laws(session, draft, is_law)
      and plan.score == points_of_laws(session, draft, is_law)
  }

  prove every id in 0..clause_count {
    cost = if is_law[id] { session.clauses[id].cost(draft[id].funding) } else { 0 }
    plan.cost_for(session, end, id) <= cost
      and (id >= end or plan.cost_for(session, end, id) == cost)
  }

  prove every id in 0..clause_count {
    points = if is_law[id] { session.clauses[id].points(draft[id].funding) } else { 0 }
    plan.points_for(session, end, id) >= points
      and (id >= end or plan.points_for(session, end, id) == points)
  }
}

pub proof fn totals_are_bounds(plan: Plan, session: Session, draft: Draft, end: Int) {
  require plan.adds_up(session, end) and plan.describes(session, draft, end)

  claim plan.cost <= hold_votes(session, draft).spent <= session.budget
  claim plan.score >= hold_votes(session, draft).score
  claim if end == clause_count {
    plan.cost == hold_votes(session, draft).spent and plan.score == hold_votes(session, draft).score
  }

  totals_bound_the_laws(plan, session, draft, hold_votes(session, draft).is_law, end)
}

pub proof fn a_forced_change_is_made(
  plan: Plan,
  session: Session,
  mine: Draft,
  draft: Draft,
  id: ClauseId,
) {
  require plan.laws[id] == law_in(session, draft, id)

  claim if plan.forces_change(mine, id) { is_change(mine[id], draft[id]) }
}

pub proof fn a_placement_is_allowed(plan: Plan, session: Session, draft: Draft, id: ClauseId) {
  require plan.adds_up(session, clause_count) and plan.describes(session, draft, clause_count)
  require every reading in hold_votes(session, draft).readings { reading.passed() }
  require draft[id].bill is not none or draft[id].funding is :lean

  claim plan.allows(session, id, draft[id])

  totals_are_bounds(plan, session, draft, clause_count)
}

// `partial` is the draft with some of its clauses still on the shelf.
pub proof fn needs_are_met(plan: Plan, session: Session, draft: Draft, partial: Draft) {
  require plan.describes(session, draft, clause_count)
  require every id in 0..clause_count {
    partial[id].bill is none or partial[id].bill == draft[id].bill
  }

  claim plan.meets_needs(session, partial)
}
