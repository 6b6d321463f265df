import ./samples { easygoing_session, lean_draft }

// The Monks won't have the second clause, and the Bards won't have the third.
fn divided_session() -> Session {
  var session = easygoing_session()
  session.chamber[4].stances[1] = :deal_breaker
  session.chamber[3].stances[2] = :deal_breaker
  session
}

test "three different majorities win at the target, and not below it" {
  outcome = hold_votes(divided_session(), lean_draft([0, 1, 2]))
  expect majority_count(outcome) == 3 and is_win(outcome, 12) and not is_win(outcome, 13)
}

test "the same majority counts once, though its bills all pass" {
  outcome = hold_votes(easygoing_session(), lean_draft([0, 1, 2]))
  expect outcome.score == 12 and majority_count(outcome) == 1 and not is_win(outcome, 12)
  expect repeated_majority(outcome, 0) is none and repeated_majority(outcome, 2) == 0
}

test "two bills aren't enough, whatever they score" {
  expect not is_win(hold_votes(divided_session(), lean_draft([0, 1, 1])), 0)
}

test "a puzzle is refused unless its solution wins" {
  expect Puzzle.checked(divided_session(), 12, lean_draft([0, 1, 2])) is not none
  expect Puzzle.checked(divided_session(), 13, lean_draft([0, 1, 2])) is none
}
