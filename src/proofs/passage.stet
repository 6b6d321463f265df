// What each step of a bill's passage does, from which `hold_votes` proves its claims.
part of passage

spec fn cost_of_bill(session: Session, draft: Draft, bill: Bill) -> Int {
  range_list(0, clause_count)
    .sum(id => if bill[id] is :live(_) { cost_of(session, draft, id) } else { 0 })
}

spec fn stands_rightly(
  book: StatuteBook,
  session: Session,
  draft: Draft,
  bill_id: BillId,
  id: ClauseId,
  standing: Standing,
  bill_cost: Int,
) -> Bool {
  is_in_bill = draft[id].bill == some(bill_id)
  is_waiting = session.clauses[id].needs is some(needed) and not book.is_law[needed]
  match standing {
    :absent => not is_in_bill
    :blocked => is_in_bill and is_waiting
    :live(funding) => is_in_bill and not is_waiting and funding == draft[id].funding
    :unpaid => is_in_bill
      and not is_waiting
      and book.spent + bill_cost + cost_of(session, draft, id) > session.budget
  }
}

spec fn is_enacted(before: StatuteBook, reading: Reading, after: StatuteBook) -> Bool {
  after.spent == before.spent + reading.cost
    and every id in 0..clause_count {
      after.is_law[id] == (before.is_law[id] or reading.bill[id] is :live(_))
    }
    and every id in 0..faction_count {
      ayes = if reading.ballots[id].is_aye() { 1 } else { 0 }
      after.histories[id].ayes == before.histories[id].ayes + ayes
        and after.histories[id].noes == before.histories[id].noes + 1 - ayes
    }
}
