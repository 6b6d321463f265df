// Checks all that the screens say about a draft against a recount of it.
import ./agenda { BillId, ClauseId, Draft, Placement, blank_draft }
import ./generator
import ./player { Facts, Game, Page }
import ./recount { Recount, recount }
import ./samples { near_miss, written }

const numerals: [Str; 3] = ["I", "II", "III"]

test "the screens agree with a recount of any draft" (number: u32, draft: Draft) {
  _ = check_screens(number, draft)
}

// A draft that's drawn at random seldom passes three bills, or runs out of money.
test "and of a draft near the solution" (number: u32, changes: [(ClauseId, Placement); 2]) {
  var draft = generator.deal(number).solution
  for (id, placement) in changes { draft[id] = placement }
  _ = check_screens(number, draft)
}

// The drafts in the next four tests are for session 3, whose target is 46.
test "the score doesn't win if a bill has fallen, or is empty" {
  total = check_screens(
    3,
    written(
      each(
        "2++ 2+ 3+ 2+ 3 3+ 2++ 1+ 3",
        "1++ 1 3+ 1+ 3+ 3++ 1+ 2+ 3",
        "1++ 1+ 2+ 1++ 2+ 2 1++ 3++ 2",
        "1++ 1+ 2+ 1+ 2+ 2 1 2 2",
      )
    ),
  )
  expect total.score >= 46 and total.bills.count(count => count.passes()) == 2
}

test "the score doesn't win if a majority is repeated" {
  total = check_screens(3, written(each("1 1+ 2+ 1 3++ 3+ 2+ 2 2", "1+ 3 3+ 1 3 3+ 1+ 2 3+")))
  expect total.score >= 46 and total.bills.all(count => count.passes()) and total.majorities() == 2
}

test "three majorities don't win below the target" {
  (draft, score) = each(("1 1 2+ 1 3 3+ 1+ 3+ 3", 45), ("1 1 2+ 1 3 3 1+ 3+ 3", 44))
  total = check_screens(3, written(draft))
  expect total.score == score and total.majorities() == 3
}

test "three majorities win at the target, even with a promise broken" {
  (draft, kept) = each(("1 1 2+ 1 3 3+ 1+ 3 2++", 9), ("1++ 2 2++ 1 3 3+ 2++ 3++ 3+", 8))
  total = check_screens(3, written(draft))
  expect total.score == 46 and total.majorities() == 3
  expect total.fates.count(fate => fate == "law") == kept
}

test "a bill of one stuck clause falls, and no temper remembers it" {
  var game = Game(2, near_miss)
  page = game.press("l")
  expect page.title_bar().ends_with("Score 41/40 Majorities 2/3 Spent 27/28")
  expect page.clause_line(2).starts_with("Colleges") and page.clause_line(2).ends_with("stuck")
  expect ballots(page, 1) == "· · · · ·" and gives_no_reasons(page)
  expect ballots(page, 2) == "veto ✓+1 ✓+4 veto ✓+10"
  expect page.ayes_line() == "Ayes (need 50) ✓66 ✗ 0 ✓55 Bill II would enact nothing"
  expect game.press("\r").headline()
    == "Not yet: 8 of 9 promises kept, but all three bills must pass."
}

test "so does a bill of one unpaid clause" {
  var game = Game(2, written("0 0 2++ 3++ 0 1++ 1++ 1++ 0"))
  page = game.press("ll")
  expect page.title_bar().ends_with("Score 25/40 Majorities 2/3 Spent 24/28")
  expect page.clause_line(3).starts_with("Dovecotes") and page.clause_line(3).ends_with("unpaid")
  expect page.ayes_line() == "Ayes (need 50) ✓60 ✓84 ✗ 0 Bill III would enact nothing"
}

test "nobody vetoes a bill that would enact nothing, and it isn't called empty" {
  var game = Game(2, written("1 0 0 0 0 0 0 0 0"))
  page = game.press("")
  expect page.facts().promises[0].feelings[0] is none and page.clause_line(0).ends_with("stuck")
  expect ballots(page, 0) == "· · · · ·" and gives_no_reasons(page)
  expect page.verdict() == "Bill I would enact nothing"
  expect game.press("l").verdict() == "Bill II is empty"
}

test "a stuck deal breaker counts beside a clause that would take effect" {
  var game = Game(2, written("1 0 0 0 0 0 1 0 0"))
  page = game.press("")
  expect page.clause_line(0).ends_with("stuck") and ballots(page, 0) == "veto ✗ 0 ✓+2 ✗ 0 ✗ 0"
  expect page.verdict() == "Bill I falls, 22 to 77"
}

// Reads the five factions' votes on one bill.
fn ballots(page: Page, bill: Int) -> Text {
  List.filled_by(5, id => page.ballot(id, bill)).join(" ")
}

fn gives_no_reasons(page: Page) -> Bool {
  every id in 0..5 { page.reasons(id) == "" }
}

// This is why `a_better_offer_keeps_a_vote` compares two bills after the same history.
test "a liked clause can lose a vote, if it's taken from an earlier bill" {
  var draft = blank_draft
  for id, bill in [0, 1, 1] { draft[id].bill = BillId(bill) }
  boots = 1
  expect generator.deal(3).session.chamber[boots].stances[0] == :weighs(1)
  expect check_screens(3, draft).bills[1].votes[boots] == :opinion(1)

  // The Boots gain 1 from the Apiaries, but lose the 2 that they had for backing Bill I.
  draft[0].bill = 1
  expect check_screens(3, draft).bills[1].votes[boots] == :opinion(0)
}

fn check_screens(number: u32, draft: Draft) -> Recount {
  var game = Game(number, draft)
  page = game.press("")
  facts = page.facts()
  total = recount(facts)
  title_bar = "BUNDLE THE BILLS #{number} Score {total.score}/{facts.target} "
    + "Majorities {total.majorities()}/3 Spent {total.spent}/{facts.budget}"
  expect page.title_bar() == title_bar
  expect page.ayes_needed() == "Ayes (need 50)" and facts.blocs.sum(bloc => bloc.seats) == 99

  for id in 0..9 {
    expect page.fate(id) == total.fates[id]
    expect game.press("").status_line()
      == status_line(facts, total, draft, id, game.app.best_possible)
    _ = game.press("j")
  }

  for bill in 0..3 {
    check_votes(game.press(""), facts, total, bill)
    _ = game.press("l")
  }

  results = game.press("\r")
  expect results.title_bar() == title_bar and results.headline() == headline(facts, total)
  for bill in 0..3 { check_report(results, facts, total, bill) }

  total
}

fn status_line(facts: Facts, total: Recount, draft: Draft, id: Int, best_possible: Int) -> Text {
  if total.wins(facts) and total.score >= best_possible {
    return "This draft wins, and no draft scores more! Press Enter to call the vote."
  }

  if total.wins(facts) {
    return "This draft wins! Press Enter to call the vote, or try for a higher score."
  }

  promise = facts.promises[id]
  need =
    facts.needed_by(promise).map(at => " An earlier bill must enact {facts.promises[at].title}.")
  why = match total.fates[id] {
    "law" => "takes effect, costs {promise.cost} and scores {promise.points}."
    "shelf" => "in no bill yet.{need else ""}"
    "falls" => "its bill has no majority."
    "stuck" => "has no effect.{need else ""}"
    else => "too little money is left by its turn."
  }

  "{promise.title} ({draft[id].funding.name}): {why}"
}

// The cursor has to be on this bill.
fn check_votes(page: Page, facts: Facts, total: Recount, bill: Int) {
  count = total.bills[bill]
  expect page.reasons_heading() == "Their reasons on Bill {numerals[bill]}"
  for at, bloc in facts.blocs {
    expect page.faction_name(at) == bloc.name
    expect page.ballot(at, bill).replace(" ", "") == match count.votes[at] {
      :nothing_to_vote_on => "·"
      :veto => "veto"
      :opinion(sum) => "{tick(sum > 0)}{signed(sum)}"
    }

    expect page.reasons(at) == reasons(facts, total, bill, at)
  }

  expect page.ayes(bill).replace(" ", "") == "{tick(count.ayes >= 50)}{count.ayes}"
  expect page.verdict() == "Bill {numerals[bill]} {verdict(total, bill)}"
}

fn reasons(facts: Facts, total: Recount, bill: Int, at: Int) -> Text {
  count = total.bills[bill]
  if count.votes[at] is :nothing_to_vote_on { return "" }

  // Each reason in full, and in brief.
  var said = List<(Text, Text)>()
  for id in count.promises {
    title = facts.promises[id].title
    initial = title.first_bytes(1)
    feeling = facts.promises[id].feelings[at] else {
      said.push(("refuses {title}", "veto:{initial}"))
      continue
    }

    if feeling == 0 or count.votes[at] is :veto { continue }
    if total.is_moot(id) {
      said.push(("{title} moot", "{initial}=0"))
    } else {
      said.push(("{title} {signed(feeling)}", "{initial}{signed(feeling)}"))
    }
  }

  bloc = facts.blocs[at]
  mood = total.mood(bloc, bill)
  if mood != 0 and count.votes[at] is not :veto {
    name = temper(bloc.after_backing, bloc.after_opposing)
    said.push(("{name} {signed(mood)}", "{name}{signed(mood)}"))
  }

  if said.is_empty() { return "nothing in it for them" }
  in_full = said.map(reason => reason.0).join(", ")
  if in_full.size <= 45 { in_full } else { said.map(reason => reason.1).join(" ") }
}

table temper(after_backing: Int, after_opposing: Int) -> Str {
  2  | 0  => "loyal"
  -2 | 0  => "sated"
  0  | -2 => "bitter"
  0  | 2  => "hungry"
  1  | -1 => "tribal"
  -1 | 1  => "fickle"
  _  | _  => "of no known temper"
}

fn verdict(total: Recount, bill: Int) -> Text {
  count = total.bills[bill]
  if count.promises.is_empty() { return "is empty" }
  if count.promises.all(id => total.is_moot(id)) { return "would enact nothing" }
  if not count.passes() { return "falls, {count.ayes} to {count.noes}" }
  earlier = total.bills[..bill].find_where(past => past.backers == count.backers)
    else return "passes, {count.ayes} to {count.noes}"
  "passes, but by Bill {numerals[earlier]}'s majority"
}

fn headline(facts: Facts, total: Recount) -> Text {
  kept = "{total.fates.count(fate => fate == "law")} of 9 promises kept"
  if total.wins(facts) {
    return "You win! {kept}, for {total.score} points, with no clues."
  }

  missing = if not total.bills.all(count => count.passes()) {
    "all three bills must pass"
  } else if total.majorities() < 3 {
    "each bill needs a different majority"
  } else {
    "you're {(facts.target - total.score).with_noun("point", "points")} short"
  }

  "Not yet: {kept}, but {missing}."
}

// Checks one of the three columns of the results.
fn check_report(page: Page, facts: Facts, total: Recount, bill: Int) {
  count = total.bills[bill]
  floor = page.floor(bill)
  expect floor.count("●") == count.ayes and floor.count("·") == count.noes
  expect floor.contains(" {count.ayes}-{count.noes} ")

  var lines = ["Bill {numerals[bill]} {if count.passes() { "passes" } else { "falls" }}"]
    + if count.backers.is_empty() { ["nobody in favor"] } else { count.backers }
  for id in count.promises {
    promise = facts.promises[id]
    gain = if total.fates[id] == "law" { "+{promise.points}" } else { total.fates[id] }
    lines.push("{promise.title} {promise.coins} {gain}")
  }

  expect page.report(bill) == lines.join(" ")
}

fn tick(is_aye: Bool) -> Str {
  if is_aye { "✓" } else { "✗" }
}

fn signed(amount: Int) -> Text {
  if amount > 0 { "+{amount}" } else { "{amount}" }
}
