// A quick estimate of the votes on a draft that's only partly placed. It errs on the side of hope,
// so the search can drop a draft that it rules out, and still has to hold the votes on the rest.
import ./agenda { BillId, ClauseId, Draft, bill_count, clause_count }
import ./chamber { Chamber, Ballots, FactionId, divide, faction_count }
import ./faction { History, Stance }
import ./passage { Outcome, Session, hold_votes }
import ./plan { Plan }
import ./puzzle { is_win }

part proofs/forecast

// One number for each faction.
pub type Opinions = [Int; faction_count]

// Whether each faction votes aye on a bill.
pub type Backers = [Bool; faction_count]

// What each clause of a plan adds to the opinions of whichever bill it goes in.
pub type Appeals = [Opinions; clause_count]

// This outweighs every other clause, and any mood.
const veto = -100

pub fn appeals_of(factions: Chamber, plan: Plan) -> Appeals {
  claim are_appeals_of(result, factions, plan)

  var appeals: Appeals = [[0; faction_count]; clause_count]
  for id in 0..clause_count {
    for at, bloc in factions { appeals[id][at] = appeal_of(bloc.stances[id], plan, id) }
  }

  appeals
}

fn appeal_of(stance: Stance, plan: Plan, id: ClauseId) -> Int {
  if stance is :deal_breaker { return veto }
  if plan.laws[id] is some(funding) { stance.appeal(:live(funding)) } else { 0 }
}

pub data Forecast {
  opinions: [Opinions; bill_count],  // Of the clauses that are in each bill so far.
  hopes: Opinions,                   // The most that the others could add to any one bill.
}

pub fn Forecast.new(appeals: Appeals) -> Forecast {
  claim every draft: Draft { result.adds_up(appeals, draft, [false; clause_count]) }

  var hopes: Opinions = [0; faction_count]
  for appeal in appeals {
    for at in 0..faction_count { hopes[at] += max(appeal[at], 0) }
  }

  Forecast { opinions: [[0; faction_count]; bill_count], hopes }
}

// Puts a clause with this appeal in a bill, or on the shelf.
pub fn Forecast.placing(self, appeal: Opinions, bill: BillId?) -> Forecast {
  claim result.follows(self, appeal, bill)

  var next = self
  for at in 0..faction_count {
    next.hopes[at] -= max(appeal[at], 0)
    if bill is some(chosen) { next.opinions[chosen][at] += appeal[at] }
  }

  next
}

// Whether all three bills could pass, by different majorities.
pub fn Forecast.could_win(self, factions: Chamber, is_complete: Bool) -> Bool {
  claim every ayes: Ayes {
    if @leaves_open(factions, is_complete, ayes) { result }
  }

  var best_moods: Opinions = [0; faction_count], possible = [[false; faction_count]; bill_count]
  for bill in 0..bill_count {
    invariant every ayes: Ayes {
      if @leaves_open(factions, is_complete, ayes) {
        is_on_track(factions, is_complete, ayes, bill, best_moods, possible)
      }
    }

    spec before = possible
    possible[bill] = @possible_backers(bill, best_moods)
    lead = lead_of(factions, possible[bill])
    prove every ayes: Ayes {
      if @leaves_open(factions, is_complete, ayes) {
        is_cleared(factions, is_complete, ayes, bill, possible)
      }
    } by {
      clears_bill(self, factions, is_complete, ayes, bill, best_moods, before, possible)
    }

    if lead <= 0 { return false }

    sure = if is_complete { possible[bill] } else { needed_backers(factions, possible[bill], lead) }
    if sure == possible[bill] and possible[..bill].has(sure) { return false }
    spec moods_before = best_moods
    best_moods = best_moods_after(factions, best_moods, possible[bill], sure)
    prove every ayes: Ayes {
      if @leaves_open(factions, is_complete, ayes) {
        is_on_track(factions, is_complete, ayes, bill + 1, best_moods, possible)
      }
    } by {
      stays_on_track(factions, is_complete, ayes, bill, moods_before, before, best_moods, possible)
    }
  }

  true
}

fn Forecast.possible_backers(self, bill: BillId, moods: Opinions) -> Backers {
  claim every at in 0..faction_count {
    result[at] == (@opinions[bill][at] + @hopes[at] + moods[at] > 0)
  }

  var backers = [false; faction_count]
  for at in 0..faction_count {
    backers[at] = @opinions[bill][at] + @hopes[at] + moods[at] > 0
  }

  backers
}

// The ayes less the noes.
fn lead_of(factions: Chamber, backers: Backers) -> Int {
  claim result == margin(factions, backers)

  var lead = 0
  for at, bloc in factions {
    lead += if backers[at] { bloc.seats } else { -bloc.seats }
  }

  lead
}

// Returns those that the bill can't pass without.
fn needed_backers(factions: Chamber, backers: Backers, lead: Int) -> Backers {
  var needed = [false; faction_count]
  for at, bloc in factions { needed[at] = backers[at] and lead <= 2 * bloc.seats }
  needed
}

// A faction that could vote either way is taken to be left in the better mood.
fn best_moods_after(
  factions: Chamber,
  moods: Opinions,
  possible: Backers,
  sure: Backers,
) -> Opinions {
  var after = copy moods
  for at, bloc in factions {
    (if_aye, if_no) = (bloc.temper.after_aye, bloc.temper.after_no)
    after[at] += if sure[at] { if_aye } else if possible[at] { max(if_aye, if_no) } else { if_no }
  }

  after
}
