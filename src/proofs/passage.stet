// What each step of a bill's passage does, from which `hold_votes` proves its claims.
part of passage

spec fn cost_of_bill(session: Session, draft: Draft, bill: Bill) -> Int {
  range_list(0, clause_count)
    .sum(id => if bill[id] is :live(_) { cost_of(session, draft, id) } else { 0 })
}

spec fn stands_rightly(
  book: StatuteBook,
  session: Session,
  draft: Draft,
  bill_id: BillId,
  id: ClauseId,
  standing: Standing,
  bill_cost: Int,
) -> Bool {
  is_in_bill = draft[id].bill == some(bill_id)
  is_stuck = session.clauses[id].needs is some(needed) and not book.is_law[needed]
  match standing {
    :absent => not is_in_bill
    :stuck => is_in_bill and is_stuck
    :live(funding) => is_in_bill and not is_stuck and funding == draft[id].funding
    :unpaid => is_in_bill
      and not is_stuck
      and book.spent + bill_cost + cost_of(session, draft, id) > session.budget
  }
}

spec fn is_paid_in_turn(
  book: StatuteBook,
  session: Session,
  draft: Draft,
  bill: Bill,
  id: ClauseId,
) -> Bool {
  due = book.spent + cost_above(session, draft, bill, id) + cost_of(session, draft, id)
  match bill[id] {
    :absent | :stuck => true
    :live(_) => due <= session.budget
    :unpaid => due > session.budget
  }
}

spec fn is_enacted(before: StatuteBook, reading: Reading, after: StatuteBook) -> Bool {
  after.spent == before.spent + reading.cost
    and every id in 0..clause_count {
      after.is_law[id] == (before.is_law[id] or reading.bill[id] is :live(_))
    }
    and every id in 0..faction_count {
      ayes = if reading.ballots[id].is_aye() { 1 } else { 0 }
      after.histories[id].ayes == before.histories[id].ayes + ayes
        and after.histories[id].noes == before.histories[id].noes + 1 - ayes
    }
}

// Restates what the book held before one bill in terms of what's law after all three.
proof fn sums_up_to(
  session: Session,
  draft: Draft,
  book: StatuteBook,
  reading: Reading,
  at: BillId,
  is_law: [Bool; clause_count],
) {
  require book.spent == cost_of_laws(session, draft, book.is_law)
  require every id in 0..clause_count { book.is_law[id] == is_law_before(draft, is_law, at, id) }
  require every id in 0..clause_count {
    (reading.passed() and reading.bill[id] is :live(_))
      == (is_law[id] and draft[id].bill == some(at))
  }

  claim book.spent == cost_before(session, draft, is_law, at)
  claim every id in 0..clause_count {
    if reading.passed() and draft[id].bill == some(at) {
      cost_of_laws_ahead(session, draft, is_law, id)
        == book.spent + cost_above(session, draft, reading.bill, id)
    }
  }
}

// If two drafts' earlier bills went alike, so does this one.
proof fn same_vote(session: Session, first: Draft, second: Draft, at: BillId) {
  require differ_only_on_the_shelf(first, second)
  require every earlier in 0..at {
    is_same_vote(
      hold_votes(session, first).readings[earlier],
      hold_votes(session, second).readings[earlier],
    )
  }

  claim is_same_vote(
    hold_votes(session, first).readings[at],
    hold_votes(session, second).readings[at],
  )

  (one, other) = (hold_votes(session, first), hold_votes(session, second))
  prove every id in 0..clause_count {
    is_law_before(first, one.is_law, at, id) == is_law_before(second, other.is_law, at, id)
  }

  same_bill(session, first, second, one, other, at, clause_count)
  prove one.readings[at].bill == other.readings[at].bill
  prove every id in 0..faction_count {
    one.readings[at].histories[id] == other.readings[at].histories[id]
  } by {
    cases at
  }

  prove every id in 0..faction_count {
    one.readings[at].ballots[id] == other.readings[at].ballots[id]
  }

  prove one.readings[at].ballots == other.readings[at].ballots
}

// The clauses above `end` stand alike in both drafts' bill.
proof fn same_bill(
  session: Session,
  first: Draft,
  second: Draft,
  one: Outcome,
  other: Outcome,
  at: BillId,
  end: Int,
) {
  require differ_only_on_the_shelf(first, second) and 0 <= end <= clause_count
  require every id in 0..clause_count {
    is_law_before(first, one.is_law, at, id) == is_law_before(second, other.is_law, at, id)
  }

  require is_drawn_up(session, first, one, at) and is_drawn_up(session, second, other, at)

  claim every id in 0..end { one.readings[at].bill[id] == other.readings[at].bill[id] }

  if end == 0 { return }
  id = ClauseId(end - 1)
  same_bill(session, first, second, one, other, at, id)
  prove cost_before(session, first, one.is_law, at)
    == cost_before(session, second, other.is_law, at)
  prove cost_above(session, first, one.readings[at].bill, id)
    == cost_above(session, second, other.readings[at].bill, id)
}

spec fn is_drawn_up(session: Session, draft: Draft, outcome: Outcome, at: BillId) -> Bool {
  every id in 0..clause_count {
    outcome.readings[at].bill[id]
      == if draft[id].bill == some(at) {
        standing_due(session, draft, outcome, at, id)
      } else {
        :absent
      }
  }
}
