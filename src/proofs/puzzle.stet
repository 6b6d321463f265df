// Why a shelved clause's funding can't decide a win.
part of puzzle

pub proof fn the_shelf_wins_nothing(puzzle: Puzzle, first: Draft, second: Draft) {
  require passage.differ_only_on_the_shelf(first, second)

  claim is_win(hold_votes(puzzle.session, first), puzzle.target)
    == is_win(hold_votes(puzzle.session, second), puzzle.target)
  claim hold_votes(puzzle.session, first).score == hold_votes(puzzle.session, second).score

  passage.the_shelf_is_ignored(puzzle.session, first, second)
  same_votes_win_alike(
    hold_votes(puzzle.session, first),
    hold_votes(puzzle.session, second),
    puzzle.target,
  )
}

proof fn same_votes_win_alike(one: Outcome, other: Outcome, target: Size) {
  require one.score == other.score
  require every at in 0..bill_count { passage.is_same_vote(one.readings[at], other.readings[at]) }

  claim is_win(one, target) == is_win(other, target)

  prove each_finds_its_own_majority(one) == each_finds_its_own_majority(other)
}
