// What it takes to win, and a session that's known to allow it.
import ./agenda { BillId, Draft, bill_count }
import ./chamber { faction_count, is_same_coalition }
import ./passage { Outcome, Session, hold_votes }

part proofs/puzzle

// Counts the different coalitions that passed a bill.
pub fn majority_count(outcome: Outcome) -> Size {
  var count: Size = 0
  for at in 0..bill_count {
    if outcome.readings[at].passed() and repeated_majority(outcome, at) is none { count += 1 }
  }

  count
}

// Returns an earlier bill that was passed by exactly the factions that voted for this one.
pub fn repeated_majority(outcome: Outcome, bill: BillId) -> BillId? {
  for earlier in 0..bill {
    past = outcome.readings[earlier]
    if past.passed() and is_same_coalition(past.ballots, outcome.readings[bill].ballots) {
      return earlier
    }
  }

  none
}

pub fn is_win(outcome: Outcome, target: Size) -> Bool {
  claim result == (outcome.score >= target and each_finds_its_own_majority(outcome))

  outcome.score >= target and majority_count(outcome) == bill_count
}

spec fn each_finds_its_own_majority(outcome: Outcome) -> Bool {
  every at, reading in outcome.readings {
    reading.passed() and every other in 0..bill_count {
      other == at or any id in 0..faction_count {
        reading.ballots[id].is_aye() != outcome.readings[other].ballots[id].is_aye()
      }
    }
  }
}

pub type Puzzle {
  pub readonly session: Session,
  pub readonly target: Size,
  pub readonly solution: Draft,
}
  // Every puzzle comes with a draft that wins it.
  claim is_win(hold_votes(@session, @solution), @target)

// Returns none unless the solution wins.
pub fn Puzzle.checked(session: Session, target: Size, solution: Draft) -> Puzzle? {
  claim (result is not none) == is_win(hold_votes(session, solution), target)
  claim if result is some(puzzle) {
    puzzle.session == session and puzzle.target == target and puzzle.solution == solution
  }

  if not is_win(hold_votes(session, solution), target) { return none }
  Puzzle { session, target, solution }
}
