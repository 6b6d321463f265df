import ./agenda { Draft, blank_draft }
import ./generator
import ./passage { hold_votes }
import ./player { Game }
import ./samples { easygoing_session, lean_draft }

// The room that there is on the smallest screen.
const width = 45

fn said(session: Session, draft: Draft, bill: Int = 0, id: FactionId = 0) -> Text {
  explain(session, hold_votes(session, draft).readings[bill], id, width)
    .map(run => run.text)
    .join("")
}

test "titles give way to initials when they don't fit" {
  expect said(easygoing_session(), lean_draft([0, 0])) == "Ferries +1, Ferries +1"
  expect said(easygoing_session(), lean_draft([0, 0, 0, 0])) == "F+1 F+1 F+1 F+1"
}

test "a wider window spells out the reasons that were initials" {
  expect Game(11, blank_draft).press("Scll").whole.contains("A+1 D+2 E-4 F+2 I+2")
  expect Game(11, blank_draft, size: (100, 24))
    .press("Scll").whole
    .contains("Airships +1, Dikes +2, Elm Groves -4, Fountains +2, Inns +2")
}

test "a veto, a grudge, an empty promise and indifference are each given as reasons" {
  var session = easygoing_session()
  session.chamber[0].stances[0] = :deal_breaker
  session.chamber[4].stances[0] = :weighs(0)
  session.clauses[2].needs = 8
  draft = lean_draft([0, 1, 1])
  expect said(session, draft) == "refuses Ferries"
  expect said(session, draft, bill: 1) == "Ferries +1, Ferries moot, bitter -2"
  expect said(session, draft, id: 4) == "nothing in it for them"
}

test "a faction with all four deal breakers names each by its initial" {
  var session = easygoing_session()
  for id, title in ["Airships", "Bakeries", "Canals", "Dikes"] {
    session.clauses[id].title = title
    session.chamber[0].stances[id] = :deal_breaker
  }

  expect said(session, lean_draft([0, 0, 0, 0, 0])) == "veto:A veto:B veto:C veto:D"
}

test "the reasons fit, and add up to the vote" (number: u32, draft: Draft, id: FactionId) {
  session = generator.deal(number).session
  for bill, reading in hold_votes(session, draft).readings {
    text = said(session, draft, bill, id)
    expect text.size <= width

    // Every amount has one digit.
    var sum = 0
    for at, byte in text.bytes {
      if byte is '+' | '-' {
        sum += text[at..at + 2].to_int() else panic("a sign has no digit")
      }
    }

    if reading.ballots[id] is :weighed(opinion) { expect sum == opinion }
  }
}
