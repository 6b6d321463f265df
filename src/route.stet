// How far one draft is from another, and which of two drafts the whip would rather aim for.
import ./agenda { ClauseId, Draft, Placement, clause_count }

// A draft to aim for, with its score and the number of changes that lead to it from the player's.
pub data Route { draft: Draft, score: Int, changes: Int }

// The shelf is first, then the earlier bill, then the lower funding. On the shelf, funding doesn't
// matter.
fn position(placement: Placement) -> Int {
  if placement.bill is some(bill) { 1 + 3 * bill + Int(placement.funding) } else { 0 }
}

pub fn is_change(from: Placement, to: Placement) -> Bool { position(from) != position(to) }

pub fn change_count(from: Draft, to: Draft) -> Int {
  var count = 0
  for id in 0..clause_count { count += Int(is_change(from[id], to[id])) }
  count
}

// Returns the topmost clause in which the two differ.
pub fn first_change(from: Draft, to: Draft) -> ClauseId? {
  for id in 0..clause_count {
    if is_change(from[id], to[id]) { return id }
  }

  none
}

pub fn Route.is_better_than(self, other: Route) -> Bool {
  if @changes != other.changes { return @changes < other.changes }
  if @score != other.score { return @score > other.score }
  id = first_change(@draft, other.draft) else return false
  position(@draft[id]) < position(other.draft[id])
}
