// What becomes of one clause, as the player is told it.
import extra/tui { Style }
import ./agenda { ClauseId, Draft }
import ./look
import ./passage { Outcome, Session }

pub table Fate | word: Str | style: Style {
  law          | "law"     | look.good
  shelved      | "shelf"   | look.muted
  defeated     | "falls"   | look.bad
  stuck        | "stuck"   | look.warning
  unpaid       | "unpaid"  | look.warning
}

pub fn fate_of(draft: Draft, outcome: Outcome, id: ClauseId) -> Fate {
  if outcome.is_law[id] { return :law }
  bill = draft[id].bill else return :shelved
  match outcome.readings[bill].bill[id] {
    :live(_) => :defeated
    :stuck => :stuck
    :unpaid => :unpaid
    :absent => panic("the outcome is of another draft")
  }
}

// Says in one line why the clause has its fate.
pub fn explain(session: Session, draft: Draft, outcome: Outcome, id: ClauseId) -> Text {
  clause = session.clauses[id]
  funding = draft[id].funding
  why = match fate_of(draft, outcome, id) {
    :law => "takes effect, costs {clause.cost(funding)} and scores {clause.points(funding)}"
    :shelved => "in no bill yet{prerequisite(session, id)}"
    :defeated => "its bill has no majority"
    :stuck => "has no effect{prerequisite(session, id)}"
    :unpaid => "too little money is left by its turn"
  }

  "{clause.title} ({funding.name}): {why}."
}

fn prerequisite(session: Session, id: ClauseId) -> Text {
  needed = session.clauses[id].needs else return ""
  ". An earlier bill must enact {session.clauses[needed].title}"
}
