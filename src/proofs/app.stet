// Why each of the whip's changes brings the same goal one change nearer.
part of app

spec fn is_goal(puzzle: Puzzle, mine: Draft, best: Win?, goal: Route) -> Bool {
  beats(puzzle, goal.draft, best) and goal == search.route_to(puzzle, mine, goal.draft)
}

// No other draft that beats the best is nearer, or as near and ahead on a tie.
spec fn is_best_goal(puzzle: Puzzle, mine: Draft, best: Win?, goal: Route) -> Bool {
  is_goal(puzzle, mine, best, goal) and every rival: Draft {
    if beats(puzzle, rival, best) {
      not route.outranks(search.route_to(puzzle, mine, rival), goal)
    }
  }
}

// One change brings no rival more than one nearer, and ties don't depend on the player's draft.
proof fn the_goal_stays(
  puzzle: Puzzle,
  before: Draft,
  best: Win?,
  goal: Route,
  id: ClauseId,
  after: Draft,
) {
  require is_best_goal(puzzle, before, best, goal)
  require is_change(before[id], goal.draft[id]) and not is_change(after[id], goal.draft[id])
  require every other in 0..clause_count { other == id or after[other] == before[other] }

  claim is_best_goal(puzzle, after, best, Route { ..goal, changes: goal.changes - 1 })

  route.one_change(before, after, id, goal.draft)
  prove every rival: Draft {
    change_count(after, rival) >= change_count(before, rival) - 1
  }
}

proof fn one_change_nearer(
  puzzle: Puzzle,
  before: Draft,
  best: Win?,
  goal: Route,
  id: ClauseId,
  after: Draft,
) {
  require is_goal(puzzle, before, best, goal)
    and is_nearest(puzzle, before, best, goal.changes, goal.score)
  require is_change(before[id], goal.draft[id]) and not is_change(after[id], goal.draft[id])
  require every other in 0..clause_count { other == id or after[other] == before[other] }

  claim change_count(before, after) == 1 and goal.changes >= 1
  claim is_nearest(puzzle, after, best, goal.changes - 1, goal.score)
  claim beats(puzzle, after, best) == (goal.changes == 1)
  claim if goal.changes == 1 { hold_votes(puzzle.session, after).score == goal.score }

  route.no_changes(after, goal.draft)
  route.one_change(before, after, id, goal.draft)
  prove every rival: Draft {
    change_count(after, rival) >= change_count(before, rival) - 1
  } by {
    route.one_change(before, after, id, rival)
  }

  if goal.changes == 1 { the_shelf_wins_nothing(puzzle, after, goal.draft) }
}
