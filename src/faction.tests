// They love the first clause, dislike the second, and won't stand for the third.
fn millers(temper: Temper) -> Faction {
  var stances: [Stance; clause_count] = [:weighs(0); clause_count]
  stances[0] = :weighs(2)
  stances[1] = :weighs(-1)
  stances[2] = :deal_breaker
  Faction { name: "Millers", seats: 20, temper, stances }
}

fn ballot(standings: [Standing], temper: Temper = :loyal, history: History = History {}) -> Ballot {
  var bill: Bill = [:absent; clause_count]
  for id, standing in standings { bill[id] = standing }
  millers(temper).vote(bill, history)
}

test "funding scales both likes and dislikes" {
  expect ballot([:live(:lean), :live(:lean)]) == :weighed(1)
  expect ballot([:live(:lavish), :live(:lean)]) == :weighed(5)
  expect ballot([:live(:lean), :live(:lavish)]) == :weighed(-1)
}

test "a faction that gains nothing votes no" {
  expect ballot([:live(:lean), :live(:lean)]).is_aye()
  expect not ballot([:live(:lean), :live(:fair)]).is_aye()
}

test "a clause that would have no effect sweetens nothing" {
  expect ballot([each(Standing.stuck, Standing.unpaid), :live(:lean)]) == :weighed(-1)
}

test "a deal breaker outweighs everything, even if it would have no effect" {
  breaker = each(Standing.live(:lean), Standing.stuck, Standing.unpaid)
  expect ballot([:live(:lavish), :absent, breaker], :loyal, History { ayes: 2 }) == :vetoed
}

test "each temper remembers earlier bills in its own way" {
  expect Temper.all.map(temper => millers(temper).mood(History { ayes: 2 })) == [4, -4, 0, 0, 2, -2]
  expect Temper.all.map(temper => millers(temper).mood(History { noes: 1 })) == [0, 0, -2, 2, -1, 1]
  expect ballot([:live(:lean)], :sated, History { ayes: 1 }) == :weighed(0)
}

test "not even loyalty gets a vote for a bill that would enact nothing" {
  standing = each(Standing.absent, Standing.stuck, Standing.unpaid)
  expect ballot([standing, standing, standing], :loyal, History { ayes: 2 }) == :nothing_to_enact
}
