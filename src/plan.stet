// Which promises a draft is meant to keep, and how well funded. That settles its score and its
// cost, whatever bills they go in.
import ./agenda { ClauseId, Draft, Funding, Placement, bill_count, clause_count }
import ./passage { Session, cost_of_laws, hold_votes, points_of_laws }
import ./route { change_count, is_change }

part proofs/plan

pub data Plan {
  laws: [Funding?; clause_count],  // This is none for a clause that isn't to take effect.
  score: Int,
  cost: Int,
}

// Clauses are decided from the top. Until its turn, each scores the most that it can and costs
// nothing.
pub fn Plan.new(session: Session) -> Plan {
  claim result.adds_up(session, 0)

  var score = 0
  for clause in session.clauses { score += clause.points(:lavish) }
  Plan { laws: [none; clause_count], score, cost: 0 }
}

pub fn Plan.deciding(self, session: Session, id: ClauseId, law: Funding?) -> Plan {
  claim if @adds_up(session, id) { result.adds_up(session, id + 1) }
  claim every other in 0..clause_count {
    result.laws[other] == if other == id { law } else { @laws[other] }
  }

  clause = session.clauses[id]
  var plan = self
  plan.laws[id] = law
  plan.score -= clause.points(:lavish)
  if law is some(funding) {
    plan.score += clause.points(funding)
    plan.cost += clause.cost(funding)
  }

  proof one_more_decided(self, plan, session, id)
  plan
}

// Whether the plan calls for a change to this clause, whatever bill it goes in.
pub fn Plan.forces_change(self, mine: Draft, id: ClauseId) -> Bool {
  @laws[id] is some(funding) and (mine[id].bill is none or mine[id].funding != funding)
}

// A clause that isn't to take effect needn't be shelved, if it could be stuck or unpaid. Leaving it
// in a bill may save a change, and a veto on it may tell two majorities apart. On the shelf, one
// funding stands for all three.
pub fn Plan.allows(self, session: Session, id: ClauseId, placement: Placement) -> Bool {
  if @laws[id] is some(funding) {
    return placement.bill is not none and placement.funding == funding
  }

  clause = session.clauses[id]
  if placement.bill is none { return placement.funding is :lean }
  clause.needs is not none or @cost + clause.cost(placement.funding) > session.budget
}

// Whether each law could still come after the one that it needs. A law that's on the draft's shelf
// is yet to be placed.
pub fn Plan.meets_needs(self, session: Session, draft: Draft) -> Bool {
  for id, clause in session.clauses {
    if @laws[id] is none { continue }
    needed = clause.needs else continue
    if @laws[needed] is none { return false }
    if (draft[needed].bill else 0) >= (draft[id].bill else bill_count - 1) { return false }
  }

  true
}
