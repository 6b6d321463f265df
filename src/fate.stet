// What becomes of one clause, as the player is told it.
import extra/tui { Style }
import ./agenda { ClauseId, Draft }
import ./look
import ./passage { Outcome }

pub table Fate | word: Str | style: Style {
  law          | "law"     | look.good
  shelved      | "shelf"   | look.muted
  defeated     | "falls"   | look.bad
  blocked      | "stuck"   | look.warning
  unpaid       | "unpaid"  | look.warning
}

pub fn fate_of(draft: Draft, outcome: Outcome, id: ClauseId) -> Fate {
  if outcome.is_law[id] { return :law }
  bill = draft[id].bill else return :shelved
  match outcome.readings[bill].bill[id] {
    :live(_) => :defeated
    :blocked => :blocked
    :unpaid => :unpaid
    :absent => panic("the outcome is of another draft")
  }
}
