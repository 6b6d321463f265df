// What the search's proof needs to know about the order of drafts.
part of route

pub proof fn lower_digits_come_first(first: Draft, second: Draft) {
  require every id in 0..clause_count { digit(first[id]) <= digit(second[id]) }

  claim as_number(first) <= as_number(second)
}

pub proof fn the_shelf_is_no_change(mine: Draft, first: Draft, second: Draft) {
  require every id in 0..clause_count { not is_change(first[id], second[id]) }

  claim change_count(mine, first) == change_count(mine, second)
    and as_number(first) == as_number(second)
}
