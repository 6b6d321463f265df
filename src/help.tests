// Checks that the rules on the help screen account for what the chamber does.
import ./agenda { blank_draft }
import ./faction { Ballot, Standing }
import ./player { Game }
import ./samples { written }

fn rules() -> Text {
  var game = Game(3, blank_draft)
  game.press("?").rules()
}

// These two have no `else`, so a new way to vote, or to hold up a clause, needs a rule too.
table rule_for_ballot(ballot: Ballot) -> Str {
  :weighed(_)       => "the bill's clauses and the bills already passed, and votes aye if that's above 0."
  :vetoed           => "veto for any clause in the bill, that faction votes no."
  :nothing_to_enact => "Nobody votes for a bill with no clauses, or with only stuck or unpaid ones."
}

table rule_for_standing(standing: Standing) -> Str? {
  :absent or :live(:lean) => none
  :live(:fair)            => "$$ doubles a clause's cost and every feeling about it, for one more point."
  :live(:lavish)          => "$$$ triples them, for two."
  :stuck                  => "stuck unless an earlier bill enacts another."
  :unpaid                 => "paid for bill by bill, from the top. One that's stuck or unpaid is moot"
}

test "the help has a rule for every way that a faction can vote" (ballot: Ballot) {
  expect rules().contains(rule_for_ballot(ballot))
}

test "and for all that can change what a clause is worth to it" (standing: Standing) {
  if rule_for_standing(standing) is some(rule) { expect rules().contains(rule) }
}

test "the help says why an empty bill falls, though a majority is in the mood for it" {
  var game = Game(2, written("0 0 0 1 1++ 0 0 0 1++"))
  page = game.press("l")

  // The Lamps backed Bill I and the Bells opposed it, so both columns add up to more than 0.
  [lamps, bells, ..] = page.facts().blocs else panic("the chamber is empty")
  expect (page.faction_name(0), lamps.seats, page.ballot(0, 0)) == ("Lamps", 29, "✓+1")
    and lamps.after_backing == 1
  expect (page.faction_name(1), bells.seats, page.ballot(1, 0)) == ("Bells", 24, "✗-2")
    and bells.after_opposing == 2
  expect page.ayes_line() == "Ayes (need 50) ✓66 ✗ 0 ✗ 0 Bill II is empty"
  expect rules().contains(rule_for_ballot(:nothing_to_enact))
}

test "the help fits the smallest screen" {
  page = Game(7, blank_draft).press("?")
  expect page.shows("score 42 points") and page.shows("these rules") and not page.shows("…")
}

test "the help leaves the draft alone" {
  var game = Game(7, blank_draft)
  _ = game.press("1")
  before = game.app
  _ = game.press("?2+" + each("?", "\r", "\x1b"))
  expect game.app == before
}
