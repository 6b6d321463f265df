// Checks all that the screens say about a draft against a recount of it.
import ./agenda { ClauseId, Draft, Placement }
import ./generator
import ./player { Facts, Game, Page }
import ./recount { Recount, recount }

const numerals: [Str; 3] = ["I", "II", "III"]

test "the screens agree with a recount of any draft" (number: u32, draft: Draft) {
  _ = check_screens(number, draft)
}

// A draft that's drawn at random seldom passes three bills, or runs out of money.
test "and of a draft near the solution" (number: u32, changes: [(ClauseId, Placement); 2]) {
  var draft = generator.deal(number).solution
  for (id, placement) in changes { draft[id] = placement }
  _ = check_screens(number, draft)
}

fn check_screens(number: u32, draft: Draft) -> Recount {
  var game = Game(number, draft)
  page = game.press("")
  facts = page.facts()
  total = recount(facts)
  title_bar = "BUNDLE THE BILLS #{number} Score {total.score}/{facts.target} "
    + "Majorities {total.majorities()}/3 Spent {total.spent}/{facts.budget}"
  expect page.text(0) == title_bar
  expect page.text(20, 0, 18) == "Ayes (need 50)" and facts.blocs.sum(bloc => bloc.seats) == 99

  for id in 0..9 {
    expect page.text(2 + id, 72, 8) == total.fates[id]
    expect game.press("").text(22) == status_line(facts, total, draft, id)
    _ = game.press("j")
  }

  for bill in 0..3 {
    check_votes(game.press(""), facts, total, bill)
    _ = game.press("l")
  }

  total
}

fn status_line(facts: Facts, total: Recount, draft: Draft, id: Int) -> Text {
  if total.wins(facts) {
    return "This draft wins! Press Enter to call the vote, or try for a higher score."
  }

  promise = facts.promises[id]
  need =
    facts.needed_by(promise).map(at => " An earlier bill must enact {facts.promises[at].title}.")
  why = match total.fates[id] {
    "law" => "takes effect, costs {promise.cost} and scores {promise.points}."
    "shelf" => "in no bill yet.{need else ""}"
    "falls" => "its bill has no majority."
    "stuck" => "has no effect.{need else ""}"
    else => "too little money is left by its turn."
  }

  "{promise.title} ({draft[id].funding.name}): {why}"
}

// The cursor has to be on this bill.
fn check_votes(page: Page, facts: Facts, total: Recount, bill: Int) {
  count = total.bills[bill]
  column = 18 + 5 * bill
  expect page.text(14, 35, 45) == "Their reasons on Bill {numerals[bill]}"
  for at, bloc in facts.blocs {
    expect page.text(15 + at, 0, 12) == bloc.name
    expect page.text(15 + at, column, 5).replace(" ", "") == match count.votes[at] {
      :nothing_to_vote_on => "·"
      :veto => "veto"
      :opinion(sum) => "{tick(sum > 0)}{signed(sum)}"
    }
  }

  expect page.text(20, column, 5).replace(" ", "") == "{tick(count.ayes >= 50)}{count.ayes}"
  expect page.text(20, 35, 45) == "Bill {numerals[bill]} {verdict(total, bill)}"
}

fn verdict(total: Recount, bill: Int) -> Text {
  count = total.bills[bill]
  if count.promises.is_empty() { return "is empty" }
  if not count.passes() { return "falls, {count.ayes} to {count.noes}" }
  earlier = total.bills[..bill].find_where(past => past.backers == count.backers)
    else return "passes, {count.ayes} to {count.noes}"
  "passes, but by Bill {numerals[earlier]}'s majority"
}

fn tick(is_aye: Bool) -> Str {
  if is_aye { "✓" } else { "✗" }
}

fn signed(amount: Int) -> Text {
  if amount > 0 { "+{amount}" } else { "{amount}" }
}
