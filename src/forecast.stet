// A quick estimate of the votes on a draft that's only partly placed. It errs on the side of hope,
// so the search can drop a draft that it rules out, and still has to hold the votes on the rest.
import ./agenda { BillId, ClauseId, bill_count, clause_count }
import ./chamber { Chamber, faction_count }
import ./faction { Stance }
import ./plan { Plan }

// One number for each faction.
pub type Opinions = [Int; faction_count]

// What each clause of a plan adds to the opinions of whichever bill it goes in.
pub type Appeals = [Opinions; clause_count]

// This outweighs every other clause, and any mood.
const veto = -100

pub fn appeals_of(factions: Chamber, plan: Plan) -> Appeals {
  var appeals: Appeals = [[0; faction_count]; clause_count]
  for id in 0..clause_count {
    for at, bloc in factions { appeals[id][at] = appeal_of(bloc.stances[id], plan, id) }
  }

  appeals
}

fn appeal_of(stance: Stance, plan: Plan, id: ClauseId) -> Int {
  if stance is :deal_breaker { return veto }
  if plan.laws[id] is some(funding) { stance.appeal(:live(funding)) } else { 0 }
}

pub data Forecast {
  opinions: [Opinions; bill_count],  // Of the clauses that are in each bill so far.
  hopes: Opinions,                   // The most that the others could add to any one bill.
}

pub fn Forecast.new(appeals: Appeals) -> Forecast {
  var hopes: Opinions = [0; faction_count]
  for appeal in appeals {
    for at in 0..faction_count { hopes[at] += max(appeal[at], 0) }
  }

  Forecast { opinions: [[0; faction_count]; bill_count], hopes }
}

// Puts a clause with this appeal in a bill, or on the shelf.
pub fn Forecast.placing(self, appeal: Opinions, bill: BillId?) -> Forecast {
  var next = self
  for at in 0..faction_count {
    next.hopes[at] -= max(appeal[at], 0)
    if bill is some(chosen) { next.opinions[chosen][at] += appeal[at] }
  }

  next
}

// Whether all three bills could pass, by different majorities. Each faction that could vote aye is
// taken to, and it's sure to if every clause is placed, or the bill can't pass without it.
pub fn Forecast.could_win(self, factions: Chamber, is_complete: Bool) -> Bool {
  var best_moods: Opinions = [0; faction_count]
  var backers = [[false; faction_count]; bill_count], is_sure = [true; bill_count]
  for bill in 0..bill_count {
    var lead = 0
    for at, bloc in factions {
      backers[bill][at] = @opinions[bill][at] + @hopes[at] + best_moods[at] > 0
      lead += if backers[bill][at] { bloc.seats } else { -bloc.seats }
    }

    if lead <= 0 { return false }

    for at, bloc in factions {
      if not backers[bill][at] {
        best_moods[at] += bloc.temper.after_no
      } else if is_complete or lead <= 2 * bloc.seats {
        best_moods[at] += bloc.temper.after_aye
      } else {
        best_moods[at] += max(bloc.temper.after_aye, bloc.temper.after_no)
        is_sure[bill] = false
      }
    }

    for earlier in 0..bill {
      if is_sure[bill] and backers[bill] == backers[earlier] { return false }
    }
  }

  true
}
