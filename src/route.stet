// How far one draft is from another, and which of two drafts the whip would rather aim for.
import ./agenda { ClauseId, Draft, Placement, clause_count, multiplier }

part proofs/route

// A draft to aim for, with its score and the number of changes that lead to it from the player's.
pub data Route { draft: Draft, score: Int, changes: Int }

// The shelf is first, then the earlier bill, then the lower funding. On the shelf, funding doesn't
// matter.
fn position(placement: Placement) -> Int {
  claim result == digit(placement)

  if placement.bill is some(bill) { 1 + 3 * bill + Int(placement.funding) } else { 0 }
}

pub fn is_change(from: Placement, to: Placement) -> Bool {
  claim result == (from.bill != to.bill or (to.bill is not none and from.funding != to.funding))

  position(from) != position(to)
}

pub fn change_count(from: Draft, to: Draft) -> Int {
  claim result == range_list(0, clause_count).sum(id => Int(is_change(from[id], to[id])))

  var count = 0
  for id in 0..clause_count { count += Int(is_change(from[id], to[id])) }
  count
}

// Returns the topmost clause in which the two differ.
pub fn first_change(from: Draft, to: Draft) -> ClauseId? {
  claim if result is some(id) { is_change(from[id], to[id]) }
  claim every above in 0..(result else clause_count) { not is_change(from[above], to[above]) }

  for id in 0..clause_count {
    if is_change(from[id], to[id]) { return id }
  }

  none
}

pub fn Route.is_better_than(self, other: Route) -> Bool {
  claim result == outranks(self, other)

  if @changes != other.changes { return @changes < other.changes }
  if @score != other.score { return @score > other.score }
  id = first_change(@draft, other.draft) else return false

  position(@draft[id]) < position(other.draft[id])
}

// Claims use this and not the code's own comparison, so that a slip in that is caught.
pub spec fn outranks(first: Route, second: Route) -> Bool {
  first.changes < second.changes
    or (first.changes == second.changes and first.score > second.score)
    or (first.changes == second.changes
      and first.score == second.score
      and as_number(first.draft) < as_number(second.draft))
}

// Writes a digit for each clause, from the top, so that the topmost difference decides.
pub spec fn as_number(draft: Draft) -> Int {
  opaque

  digit(draft[0]) * 100_000_000
    + digit(draft[1]) * 10_000_000
    + digit(draft[2]) * 1_000_000
    + digit(draft[3]) * 100_000
    + digit(draft[4]) * 10_000
    + digit(draft[5]) * 1000
    + digit(draft[6]) * 100
    + digit(draft[7]) * 10
    + digit(draft[8])
}

pub spec fn digit(placement: Placement) -> Int {
  opaque

  claim 0 <= result <= 9

  if placement.bill is some(bill) { 3 * bill + multiplier(placement.funding) } else { 0 }
}
