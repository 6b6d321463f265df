// What the search's proof needs to know about the order of drafts.
part of route

pub proof fn lower_digits_come_first(first: Draft, second: Draft) {
  require every id in 0..clause_count { digit(first[id]) <= digit(second[id]) }

  claim as_number(first) <= as_number(second)
}

pub proof fn the_shelf_is_no_change(mine: Draft, first: Draft, second: Draft) {
  require every id in 0..clause_count { not is_change(first[id], second[id]) }

  claim change_count(mine, first) == change_count(mine, second)
    and as_number(first) == as_number(second)
}

// Changing one clause moves a draft at most one change nearer to any other, and just one nearer if
// it's changed to match.
pub proof fn one_change(before: Draft, after: Draft, id: ClauseId, other: Draft) {
  require every rest in 0..clause_count { rest == id or after[rest] == before[rest] }

  claim change_count(after, other) - Int(is_change(after[id], other[id]))
    == change_count(before, other) - Int(is_change(before[id], other[id]))

  sum_differs_at(
    range_list(0, clause_count),
    id,
    at => Int(is_change(after[at], other[at])),
    at => Int(is_change(before[at], other[at])),
  )
}

pub proof fn no_changes(first: Draft, second: Draft) {
  claim change_count(first, second) >= 0
  claim (change_count(first, second) == 0)
    == every id in 0..clause_count { not is_change(first[id], second[id]) }
}
