// Small hand-made cases for the other tests.
import ./agenda { BillId, Clause, Draft, Funding, Placement, blank_draft, clause_count }
import ./chamber { Chamber }
import ./faction { Faction, Seats }
import ./passage { Session }

// They like every clause, and as long as they're never outvoted they have no mood.
fn easygoing(name: Str, seats: Seats) -> Faction {
  Faction { name, seats, temper: :bitter, stances: [:weighs(1); clause_count] }
}

// It has 100 seats, so that a vote can be tied.
pub fn easygoing_chamber() -> Chamber {
  [
    easygoing("Millers", 30),
    easygoing("Pilots", 25),
    easygoing("Weavers", 20),
    easygoing("Bards", 15),
    easygoing("Monks", 10),
  ]
}

// Every clause costs 2 and scores 4 when it's lean.
pub fn easygoing_session(budget: Size = 99) -> Session {
  clause = Clause { title: "Ferries", price: 2, worth: 4 }
  Session { chamber: easygoing_chamber(), clauses: [clause; clause_count], budget }
}

// Puts the first clauses in these bills, and leaves the rest on the shelf.
pub fn lean_draft(bills: [BillId]) -> Draft {
  var draft = blank_draft
  for id, bill in bills { draft[id].bill = bill }
  draft
}

// Reads a draft from each clause's keys, such as "2+" for the second bill with fair funding, or "0"
// for the shelf.
pub fn written(keys: Str) -> Draft {
  var draft = blank_draft
  for id, word in keys.words().list() {
    bill = if word[0] == '0' { none } else { some(BillId(Int(word[0] - '1'))) }
    draft[id] = Placement { bill, funding: Funding.all[word.size - 1] }
  }

  draft
}

// These drafts are for session 2, whose target is 40 and whose best possible score is 43.
pub const clerks_draft = written("3 2++ 2 2 1+ 1+ 3+ 1 1++")
pub const win_with_41 = written("2 3+ 2 1 1++ 3 3++ 3++ 1++")
pub const win_with_43 = written("3 3+ 2 1 1++ 1 3++ 3+ 1++")

// This is one change from `win_with_41`. Its second bill has just one clause, which is stuck.
pub const near_miss = written("3 3+ 2 1 1++ 3 3++ 3++ 1++")
