import ./samples { easygoing_session, lean_draft }

fn Outcome.passes(self) -> List<Bool> { @readings.map(reading => reading.passed()) }

test "a blank draft passes nothing" {
  outcome = hold_votes(easygoing_session(), lean_draft([]))
  expect outcome.passes() == [false, false, false] and outcome.score == 0 and outcome.spent == 0
}

test "a clause works only in a later bill than the one that it needs" {
  var session = easygoing_session()
  session.clauses[1].needs = 0
  (needed_in, own_bill) = (BillId(each(0..3)), BillId(each(0..3)))
  outcome = hold_votes(session, lean_draft([needed_in, own_bill, 0, 1, 2]))
  expect outcome.passes() == [true, true, true]
  expect outcome.is_law[1] == (needed_in < own_bill)
}

test "a bill that fails costs nothing, and breaks a whole chain of clauses" {
  var session = easygoing_session()
  session.clauses[1].needs = 0
  session.clauses[2].needs = 1
  draft = lean_draft([0, 1, 2, 0, 1, 2])
  expect hold_votes(session, draft).score == 24

  for id in 0..2 { session.chamber[id].stances[3] = :deal_breaker }
  outcome = hold_votes(session, draft)
  expect outcome.passes() == [false, true, true]
  expect outcome.is_law[..6] == [false, false, false, false, true, true]
  expect outcome.score == 8 and outcome.spent == 4
}

test "clauses that need themselves or each other never take effect" {
  var session = easygoing_session()
  session.clauses[0].needs = 1
  session.clauses[1].needs = 0
  session.clauses[2].needs = 2
  expect hold_votes(session, lean_draft([0, 1, 2, 0, 1, 2])).is_law[..3] == [false, false, false]
}

test "money goes bill by bill and from the top down, past a clause that it can't cover" {
  var draft = lean_draft([1, 1, 1, 0])
  draft[0].funding = :lavish
  outcome = hold_votes(easygoing_session(budget: 4), draft)
  expect outcome.readings[1].bill[..4] == [:unpaid, :live(:lean), :unpaid, :absent]
  expect outcome.spent == 4 and outcome.score == 8
}

test "a clause that passed unpaid doesn't unlock another" {
  var session = easygoing_session(budget: 4), draft = lean_draft([0, 0, 1])
  session.clauses[2].needs = 0
  draft[0].funding = :lavish
  outcome = hold_votes(session, draft)
  expect outcome.readings[0].passed() and outcome.readings[1].bill[2] == :stuck
}

test "a bitter faction resents a bill that passed against it, but not one that failed" {
  var session = easygoing_session()
  session.chamber[0].stances[0] = :deal_breaker
  expect hold_votes(session, lean_draft([0, 1])).readings[1].ballots[0] == :weighed(-1)

  session.chamber[1].stances[0] = :deal_breaker
  expect hold_votes(session, lean_draft([0, 1])).readings[1].ballots[0] == :weighed(1)
}
