// Takes a draft's three bills through the chamber, and works out what becomes law.
import ./agenda { BillId, Clause, ClauseId, Draft, bill_count, clause_count }
import ./chamber { Ballots, Chamber, Division, divide, faction_count }
import ./faction { Bill, History, Standing }

part proofs/passage

pub type Clauses = [Clause; clause_count]

pub data Session { chamber: Chamber, clauses: Clauses, budget: Size }

// The vote on one bill.
pub data Reading {
  bill: Bill,
  cost: Size,                           // What it spends if it passes.
  histories: [History; faction_count],  // What each faction remembered as it voted.
  ballots: Ballots,
  division: Division,
}

pub fn Reading.passed(self) -> Bool {
  // The claims about laws and wins rely on this, so it's stated apart from the code.
  claim result == (2 * @division.ayes > @division.ayes + @division.noes)

  @division.passed()
}

pub data Outcome {
  readings: [Reading; bill_count],
  is_law: [Bool; clause_count],  // Whether each clause takes effect.
  spent: Size,
  score: Size,
}

// What the bills that have passed so far add up to.
data StatuteBook {
  is_law: [Bool; clause_count] = [false; clause_count],
  spent: Size = 0,
  histories: [History; faction_count] = [History {}; faction_count],
}

pub fn hold_votes(session: Session, draft: Draft) -> Outcome {
  claim never panics

  // Every bill that passes enacts at least one promise.
  claim every at, reading in result.readings {
    if reading.passed() {
      any id in 0..clause_count { result.is_law[id] and draft[id].bill == some(at) }
    }
  }

  // A clause takes effect only if its bill passed, and what it needs took effect in an earlier one.
  claim every id in 0..clause_count {
    if result.is_law[id] { is_cleared(session, draft, result, id) }
  }

  // The laws are just the clauses that were live in a bill that passed.
  claim every id in 0..clause_count {
    result.is_law[id]
      == (draft[id].bill is some(at)
        and result.readings[at].passed()
        and result.readings[at].bill[id] is :live(_))
  }

  // Nothing else stops it but a lack of money.
  claim every id in 0..clause_count {
    if is_cleared(session, draft, result, id) and not result.is_law[id] {
      result.spent + cost_of(session, draft, id) > session.budget
    }
  }

  // Money goes bill by bill, from the top down, so no promise is lost to one that comes after it.
  claim every id in 0..clause_count {
    if is_cleared(session, draft, result, id) {
      result.is_law[id]
        == (cost_of_laws_ahead(session, draft, result.is_law, id) + cost_of(session, draft, id)
          <= session.budget)
    }
  }

  // The laws are all paid for, within the budget, and nothing else is.
  claim result.spent == cost_of_laws(session, draft, result.is_law) <= session.budget

  // Each law scores once, and nothing else does.
  claim result.score == points_of_laws(session, draft, result.is_law)

  // Each faction votes on the bill as it was drafted.
  claim every at, reading in result.readings {
    every id in 0..clause_count {
      (reading.bill[id] is :absent) == (draft[id].bill != some(at))
        and (reading.bill[id] is not :live(_) or reading.bill[id] == :live(draft[id].funding))
    }
  }

  // It discounts just the clauses that would be stuck or unpaid, even in a bill that then falls.
  claim every at, reading in result.readings {
    every id in 0..clause_count {
      if draft[id].bill == some(at) {
        reading.bill[id] == standing_due(session, draft, result, at, id)
      }
    }
  }

  // It remembers just the bills that passed before.
  claim every at, reading in result.readings {
    every id in 0..faction_count {
      reading.histories[id].ayes
          == result.readings[..at].count(past => past.passed() and past.ballots[id].is_aye())
        and reading.histories[id].noes
          == result.readings[..at].count(past => past.passed() and not past.ballots[id].is_aye())
    }
  }

  claim every reading in result.readings { is_fair_vote(session.chamber, reading) }

  var book = StatuteBook {}
  first = book.consider(session, draft, 0)
  spec after_first = book
  second = book.consider(session, draft, 1)
  spec after_second = book
  third = book.consider(session, draft, 2)
  proof sums_up_to(session, draft, StatuteBook {}, first, 0, book.is_law)
  proof sums_up_to(session, draft, after_first, second, 1, book.is_law)
  proof sums_up_to(session, draft, after_second, third, 2, book.is_law)
  Outcome {
    readings: [first, second, third],
    is_law: book.is_law,
    spent: book.spent,
    score: book.score(session, draft),
  }
}

// Puts one bill to the vote, and enters it in the book if it passes.
fn StatuteBook.consider(edit self, session: Session, draft: Draft, bill_id: BillId) -> Reading {
  require @spent <= session.budget
  proved require @spent == cost_of_laws(session, draft, @is_law)
  proved require every id in 0..clause_count { not @is_law[id] or draft[id].bill != some(bill_id) }

  claim every id in 0..clause_count {
    stands_rightly(old self, session, draft, bill_id, id, result.bill[id], result.cost)
      and is_paid_in_turn(old self, session, draft, result.bill, id)
  }

  claim result.cost == cost_of_bill(session, draft, result.bill)
  claim result.histories == old @histories and is_fair_vote(session.chamber, result)
  claim if result.passed() {
    any id in 0..clause_count { result.bill[id] is :live(_) }
  }

  claim if result.passed() { is_enacted(old self, result, self) } else { self == old self }
  claim @spent == cost_of_laws(session, draft, @is_law) <= session.budget

  (bill, cost) = @draw_up(session, draft, bill_id)
  ballots = poll(session.chamber, bill, @histories)
  reading = Reading {
    bill,
    cost,
    histories: @histories,
    ballots,
    division: divide(session.chamber, ballots),
  }

  if reading.passed() { @enact(reading) }

  reading
}

// Returns how each clause stands in a bill, and the bill's cost. Money goes to clauses in order.
fn StatuteBook.draw_up(self, session: Session, draft: Draft, bill_id: BillId) -> (Bill, Size) {
  require @spent <= session.budget

  claim every id in 0..clause_count {
    stands_rightly(self, session, draft, bill_id, id, result.0[id], result.1)
      and is_paid_in_turn(self, session, draft, result.0, id)
  }

  claim result.1 == cost_of_bill(session, draft, result.0)
  claim @spent + result.1 <= session.budget

  var bill: Bill = [:absent; clause_count], total: Size = 0
  for id, clause in session.clauses {
    // A clause is settled at its turn, and nothing further down changes that.
    invariant every done in 0..id {
      stands_rightly(self, session, draft, bill_id, done, bill[done], total)
        and is_paid_in_turn(self, session, draft, bill, done)
    }

    invariant every later in id..clause_count { bill[later] is :absent }
    invariant total == cost_of_bill(session, draft, bill) and @spent + total <= session.budget

    if draft[id].bill != some(bill_id) { continue }

    cost = clause.cost(draft[id].funding)
    if clause.needs is some(needed) and not @is_law[needed] {
      bill[id] = :stuck
    } else if @spent + total + cost > session.budget {
      bill[id] = :unpaid
    } else {
      bill[id] = :live(draft[id].funding)
      total += cost
    }
  }

  (bill, total)
}

fn poll(chamber: Chamber, bill: Bill, histories: [History; faction_count]) -> Ballots {
  claim every id in 0..faction_count { result[id] == chamber[id].vote(bill, histories[id]) }

  var ballots: Ballots = [:nothing_to_enact; faction_count]
  for id, bloc in chamber { ballots[id] = bloc.vote(bill, histories[id]) }
  ballots
}

fn StatuteBook.enact(edit self, reading: Reading) {
  claim is_enacted(old self, reading, self)

  @spent += reading.cost
  for id, standing in reading.bill {
    if standing is :live(_) { @is_law[id] = true }
  }

  for id, ballot in reading.ballots {
    if ballot.is_aye() { @histories[id].ayes += 1 } else { @histories[id].noes += 1 }
  }
}

fn StatuteBook.score(self, session: Session, draft: Draft) -> Size {
  claim result == points_of_laws(session, draft, @is_law)

  var score: Size = 0
  for id, clause in session.clauses {
    if @is_law[id] { score += clause.points(draft[id].funding) }
  }

  score
}

spec fn is_cleared(session: Session, draft: Draft, outcome: Outcome, id: ClauseId) -> Bool {
  own_bill = draft[id].bill else return false
  if not outcome.readings[own_bill].passed() { return false }
  needed = session.clauses[id].needs else return true
  outcome.is_law[needed] and draft[needed].bill is some(earlier) and earlier < own_bill
}

spec fn standing_due(
  session: Session,
  draft: Draft,
  outcome: Outcome,
  at: BillId,
  id: ClauseId,
) -> Standing {
  if session.clauses[id].needs is some(needed)
      and not is_law_before(draft, outcome.is_law, at, needed) {
    return :stuck
  }

  spent = cost_before(session, draft, outcome.is_law, at)
  earmarked = cost_above(session, draft, outcome.readings[at].bill, id)
  if spent + earmarked + cost_of(session, draft, id) > session.budget { return :unpaid }
  :live(draft[id].funding)
}

spec fn is_law_before(
  draft: Draft,
  is_law: [Bool; clause_count],
  at: BillId,
  id: ClauseId,
) -> Bool {
  is_law[id] and draft[id].bill is some(earlier) and earlier < at
}

// What's spent on the laws of the bills before this one.
spec fn cost_before(
  session: Session,
  draft: Draft,
  is_law: [Bool; clause_count],
  at: BillId,
) -> Int {
  range_list(0, clause_count).sum(id => {
    if is_law_before(draft, is_law, at, id) { cost_of(session, draft, id) } else { 0 }
  })
}

// What a bill would spend on the clauses above this one.
spec fn cost_above(session: Session, draft: Draft, bill: Bill, id: ClauseId) -> Int {
  range_list(0, clause_count).sum(other => {
    if other < id and bill[other] is :live(_) { cost_of(session, draft, other) } else { 0 }
  })
}

// What's spent on the laws of earlier bills, and on those above this clause in its own.
spec fn cost_of_laws_ahead(
  session: Session,
  draft: Draft,
  is_law: [Bool; clause_count],
  id: ClauseId,
) -> Int {
  range_list(0, clause_count).sum(other => {
    if is_law[other] and is_ahead(draft, other, id) { cost_of(session, draft, other) } else { 0 }
  })
}

spec fn is_ahead(draft: Draft, other: ClauseId, id: ClauseId) -> Bool {
  draft[other].bill is some(theirs)
    and draft[id].bill is some(ours)
    and (theirs < ours or (theirs == ours and other < id))
}

spec fn is_fair_vote(chamber: Chamber, reading: Reading) -> Bool {
  reading.division == divide(chamber, reading.ballots) and every id in 0..faction_count {
    reading.ballots[id] == chamber[id].vote(reading.bill, reading.histories[id])
  }
}

spec fn cost_of(session: Session, draft: Draft, id: ClauseId) -> Int {
  session.clauses[id].cost(draft[id].funding)
}

pub spec fn cost_of_laws(session: Session, draft: Draft, is_law: [Bool; clause_count]) -> Int {
  range_list(0, clause_count).sum(id => if is_law[id] { cost_of(session, draft, id) } else { 0 })
}

pub spec fn points_of_laws(session: Session, draft: Draft, is_law: [Bool; clause_count]) -> Int {
  range_list(0, clause_count)
    .sum(id => if is_law[id] { session.clauses[id].points(draft[id].funding) } else { 0 })
}

// A shelved clause's funding doesn't matter.
pub proof fn the_shelf_is_ignored(session: Session, first: Draft, second: Draft) {
  require differ_only_on_the_shelf(first, second)

  claim hold_votes(session, first).score == hold_votes(session, second).score
  claim every at in 0..bill_count {
    is_same_vote(hold_votes(session, first).readings[at], hold_votes(session, second).readings[at])
  }

  (one, other) = (hold_votes(session, first), hold_votes(session, second))
  same_vote(session, first, second, 0)
  same_vote(session, first, second, 1)
  same_vote(session, first, second, 2)
  prove every id in 0..clause_count { one.is_law[id] == other.is_law[id] }
}

pub spec fn differ_only_on_the_shelf(first: Draft, second: Draft) -> Bool {
  every id in 0..clause_count {
    first[id].bill == second[id].bill and (first[id].bill is none or first[id] == second[id])
  }
}

pub spec fn is_same_vote(one: Reading, other: Reading) -> Bool {
  one.bill == other.bill and one.ballots == other.ballots and one.division == other.division
}
