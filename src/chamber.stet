// The legislature, and the counting of its votes.
import ./faction { Ballot, Faction }

pub const faction_count = 5

pub type FactionId = Int where 0 <= it < faction_count
pub type Chamber = [Faction; faction_count]
pub type Ballots = [Ballot; faction_count]

// How many members voted each way.
pub data Division { ayes: Size, noes: Size }

pub fn Division.passed(self) -> Bool { @ayes > @noes }

pub fn seat_count(chamber: Chamber) -> Int { chamber.sum(bloc => bloc.seats) }

pub fn ayes_needed(chamber: Chamber) -> Int { seat_count(chamber) / 2 + 1 }

// All of a faction's members vote together.
pub fn divide(chamber: Chamber, ballots: Ballots) -> Division {
  // Every member is counted once, on the side that their faction took.
  claim result.ayes + result.noes == chamber.sum(bloc => bloc.seats)
  claim result.ayes == range_list(0, faction_count)
    .sum(id => if ballots[id].is_aye() { chamber[id].seats } else { 0 })
  claim result.passed() == (2 * result.ayes > chamber.sum(bloc => bloc.seats))
  claim result.passed() == (result.ayes >= ayes_needed(chamber))

  var division = Division { ayes: 0, noes: 0 }
  for id, bloc in chamber {
    if ballots[id].is_aye() { division.ayes += bloc.seats } else { division.noes += bloc.seats }
  }

  division
}

// Whether exactly the same factions voted aye both times.
pub fn is_same_coalition(first: Ballots, second: Ballots) -> Bool {
  every id in 0..faction_count { first[id].is_aye() == second[id].is_aye() }
}
