// Invents sessions. Each is built around the clerk's solution, which keeps all nine promises.
import random { Rng }
import ./agenda { BillId, Clause, ClauseId, Draft, Funding, Placement, blank_draft, clause_count }
import ./chamber { Chamber, faction_count }
import ./faction { Faction, Seats, Stance, Temper }
import ./names
import ./passage { Clauses, Session, hold_votes }
import ./puzzle { Puzzle }

const dependency_count = 3

// How far below the solution's score the target is. A solution is usually within a few points of
// the best draft, so without this some sessions would have only a handful of wins.
const leeway = 2

// Each has 99 seats, and no faction that's near a majority.
const seatings: [[Seats; faction_count]; 6] = [
  [31, 23, 19, 15, 11],
  [34, 22, 17, 14, 12],
  [28, 26, 20, 14, 11],
  [27, 22, 20, 17, 13],
  [30, 25, 18, 16, 10],
  [29, 24, 22, 15, 9],
]

// How the factions feel about each clause, before the rows and each row's feelings are shuffled.
const receptions: [[Stance; faction_count]; clause_count] = [
  // Sweeteners.
  [:weighs(2), :weighs(1), :weighs(1), :weighs(0), :weighs(-1)],
  [:weighs(2), :weighs(1), :weighs(0), :weighs(0), :weighs(0)],
  // Clauses that need help.
  [:weighs(2), :weighs(1), :weighs(0), :weighs(-1), :weighs(-2)],
  [:weighs(2), :weighs(0), :weighs(0), :weighs(-1), :weighs(-1)],
  [:weighs(1), :weighs(1), :weighs(0), :weighs(-1), :weighs(-2)],
  // Deal breakers.
  [:deal_breaker, :weighs(2), :weighs(1), :weighs(0), :weighs(-1)],
  [:deal_breaker, :weighs(2), :weighs(0), :weighs(0), :weighs(-1)],
  [:deal_breaker, :weighs(1), :weighs(1), :weighs(0), :weighs(-1)],
  [:deal_breaker, :weighs(1), :weighs(0), :weighs(0), :weighs(-1)],
]

// The same number always gives the same puzzle.
pub fn deal(number: u32) -> Puzzle {
  claim is_tight(result)

  var rng = random.new(number)
  loop {
    if attempt(edit rng) is some(puzzle) { return puzzle }
  }
}

// Returns none if the chamber that was drawn doesn't go along with the solution.
fn attempt(edit rng: Rng) -> Puzzle? {
  claim if result is some(puzzle) { is_tight(puzzle) }

  solution = draw_solution(edit rng)
  clauses = draw_clauses(edit rng, solution)
  var budget: Size = 0
  for id, clause in clauses {
    invariant budget == range_list(0, id).sum(done => clauses[done].cost(solution[done].funding))

    budget += clause.cost(solution[id].funding)
  }

  session = Session { chamber: draw_chamber(edit rng), clauses, budget }
  outcome = hold_votes(session, solution)
  if outcome.is_law.has(false) { return none }
  prove every id in 0..clause_count { outcome.is_law[id] }
  prove budget
    == range_list(0, clause_count).sum(id => session.clauses[id].cost(solution[id].funding))
  prove outcome.spent == budget
  Puzzle.checked(session, outcome.score - leeway, solution)
}

// The solution keeps all nine promises, spends the whole budget and beats the target by 2.
spec fn is_tight(puzzle: Puzzle) -> Bool {
  outcome = hold_votes(puzzle.session, puzzle.solution)
  outcome.spent == puzzle.session.budget
    and outcome.score == puzzle.target + 2
    and every id in 0..clause_count { outcome.is_law[id] }
}

fn draw_solution(edit rng: Rng) -> Draft {
  var bills: [BillId; clause_count] = [0, 0, 1, 1, 2, 2, rng.below(3), rng.below(3), rng.below(3)]
  var fundings: [Funding; clause_count] = [
    :lean,
    :lean,
    :lean,
    :lean,
    :fair,
    :fair,
    :fair,
    :lavish,
    :lavish,
  ]
  rng.shuffle(edit bills)
  rng.shuffle(edit fundings)

  var solution = blank_draft
  for id in 0..clause_count {
    solution[id] = Placement { bill: bills[id], funding: fundings[id] }
  }

  solution
}

fn draw_clauses(edit rng: Rng, solution: Draft) -> Clauses {
  var clauses = names.clause_titles.map(titles => Clause {
    title: pick(edit rng, titles),
    price: rng.between(1, 3),
    worth: rng.between(3, 6),
  })

  ids = List.filled_by(clause_count, id => ClauseId(id))
  latecomers = ids.filter(id => solution[id].bill != some(0))
  for id in rng.sample(latecomers, dependency_count) {
    clauses[id].needs =
      pick(edit rng, ids.filter(other => is_earlier(solution[other], solution[id])))
  }

  to_array(clauses)
}

fn is_earlier(first: Placement, second: Placement) -> Bool {
  first.bill is some(early) and second.bill is some(late) and early < late
}

fn draw_chamber(edit rng: Rng) -> Chamber {
  var stances = copy receptions
  rng.shuffle(edit stances)
  for edit row in stances { rng.shuffle(edit row) }

  seats = pick(edit rng, seatings)
  badges = rng.sample(names.faction_names, faction_count)
  tempers = rng.sample(Temper.all, faction_count)
  factions = List.filled_by(faction_count, id => Faction {
    name: badges[id],
    seats: seats[id],
    temper: tempers[id],
    stances: to_array(stances.map(row => row[id])),
  })

  to_array(factions)
}

fn to_array<T: Copy, n>(items: [T]) -> [T; n] {
  require items.size == n and n > 0

  var array = [items[0]; n]
  for at in 1..n { array[at] = items[at] }
  array
}

fn pick<T: Copy>(edit rng: Rng, choices: [T]) -> T { choices[rng.below(choices.size)] }
