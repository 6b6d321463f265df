import ./agenda { ClauseId }
import ./fate { Fate, fate_of }
import ./generator
import ./nearby { Goal, goal_within }
import ./samples { near_miss, win_with_41, written }

// Compares the search with the model, as far out as that looks.
fn check_route(max_changes: Int, puzzle: Puzzle, mine: Draft, min_score: Int) -> Route? {
  found = best_route(puzzle, mine, min_score)
  if goal_within(max_changes, puzzle, mine, min_score) is some(goal) {
    expect found == Route { draft: goal.draft, score: goal.score, changes: goal.changes }
  } else if found is some(far) {
    outcome = hold_votes(puzzle.session, far.draft)
    expect is_win(outcome, puzzle.target) and outcome.score == far.score >= min_score
    expect far.changes == route.change_count(mine, far.draft) > max_changes
  }

  found
}

type Margin = Int where 0 <= it <= 4

test "the search agrees with trying every draft nearby" (
  number: u32,
  changes: [(ClauseId, Placement); 2],
  margin: Margin,
) {
  puzzle = generator.deal(number)
  var mine = copy puzzle.solution
  for (id, placement) in changes { mine[id] = placement }
  found = check_route(2, puzzle, mine, puzzle.target + margin)
  expect margin > 2 or found is not none
}

test "a goal may shelve a clause, or leave it stuck or unpaid" {
  (number, mine, goal, fate) = each(
    (2, written("1 2+ 0 1 1++ 2 2++ 3++ 1++"), written("0 2+ 3 1 1++ 2 2++ 3++ 1++"), Fate.shelved),
    (2, near_miss, win_with_41, Fate.stuck),
    (
      3,
      written("1++ 2 2++ 1 3 3+ 2++ 3++ 3+"),
      written("1++ 2 2++ 1 3 3+ 2++ 3++ 3+"),
      Fate.unpaid,
    ),
  )
  puzzle = generator.deal(u32(number))
  draft = check_route(2, puzzle, mine, 0)?.draft else panic("it found no route")
  outcome = hold_votes(puzzle.session, draft)
  expect draft == goal
  expect any id in 0..clause_count { fate_of(draft, outcome, id) == fate }
}

test "it looks as far as it has to" {
  expect best_route(generator.deal(75), blank_draft, 0)
    == Route { draft: written("2 0 1 2++ 1 1++ 1++ 3++ 1++"), score: 44, changes: 8 }
}

test "there's no route to a score that no win reaches" {
  expect check_route(3, generator.deal(2), generator.deal(2).solution, 43)?.changes == 3
  expect best_route(generator.deal(2), blank_draft, 44) is none
}

test "the best possible scores that the owner knows" {
  (number, score) = each((2, 43), (3, 49), (19, 51), (75, 48))
  expect best_possible(generator.deal(u32(number))) == score
}
