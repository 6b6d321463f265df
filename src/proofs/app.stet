// Why the whip's numbers are true, and each of its changes brings the same goal one change nearer.
part of app

// The goal's number of changes and its score are the nearest, and no others are.
proof fn the_goal_is_nearest(puzzle: Puzzle, work: Work, goal: Route) {
  require is_best_goal(puzzle, work, goal)

  claim is_nearest(puzzle, work, goal.changes, goal.score)
  claim every changes: Int {
    every score: Int {
      if is_nearest(puzzle, work, changes, score) {
        changes == goal.changes and score == goal.score
      }
    }
  }
}

// `draft` is the work's draft, with one clause changed to match the goal.
proof fn one_change_nearer(puzzle: Puzzle, work: Work, goal: Route, id: ClauseId, draft: Draft) {
  require is_best_goal(puzzle, work, goal)
  require is_change(work.draft[id], goal.draft[id]) and not is_change(draft[id], goal.draft[id])
  require every other in 0..clause_count { other == id or draft[other] == work.draft[other] }

  claim change_count(work.draft, draft) == 1 and goal.changes >= 1
  claim is_best_goal(puzzle, Work { ..work, draft }, Route { ..goal, changes: goal.changes - 1 })
  claim beats(puzzle, draft, work.best) == (goal.changes == 1)
  claim if goal.changes == 1 { hold_votes(puzzle.session, draft).score == goal.score }

  route.no_changes(draft, goal.draft)
  route.one_change(work.draft, draft, id, goal.draft)

  // One change brings no rival more than one nearer, and ties don't depend on the player's draft.
  prove every rival: Draft {
    change_count(draft, rival) >= change_count(work.draft, rival) - 1
  } by {
    // The lemma that was just used on the goal holds for any other draft too.
    route.one_change(work.draft, draft, id, rival)
  }

  if goal.changes == 1 { the_shelf_wins_nothing(puzzle, draft, goal.draft) }
}
