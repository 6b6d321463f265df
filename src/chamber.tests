import ./samples { easygoing_chamber }

const aye = Ballot.weighed(1)
const no = Ballot.weighed(0)

test "seats are counted, and not factions" {
  division = divide(easygoing_chamber(), [aye, aye, no, :vetoed, no])
  expect division == Division { ayes: 55, noes: 45 } and division.passed()
  expect not divide(easygoing_chamber(), [no, no, aye, aye, aye]).passed()
}

test "a tie fails" {
  division = divide(easygoing_chamber(), [aye, no, aye, no, no])
  expect division == Division { ayes: 50, noes: 50 } and not division.passed()
  expect ayes_needed(easygoing_chamber()) == 51
}

test "a coalition is who voted aye, whatever their reasons" {
  expect is_same_coalition([aye, aye, no, no, no], [:weighed(7), aye, :vetoed, no, no])
  expect not is_same_coalition([aye, aye, no, no, no], [aye, aye, no, no, aye])
}
