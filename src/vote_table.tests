import ./samples { easygoing_session, lean_draft }

test "the player is told when a majority repeats" {
  outcome = passage.hold_votes(easygoing_session(), lean_draft([0, 1]))
  expect verdict(outcome, 0).0 == "Bill I passes, 100 to 0"
  expect verdict(outcome, 1).0 == "Bill II passes, but by Bill I's majority"
}
