import ./samples { written }

test "another bill, another funding or both are one change, and so is the shelf" {
  expect change_count(written("1 2+"), written(each("1 3+", "1 2", "1 1++", "1 0", "0 2+"))) == 1
  expect change_count(written("1 2+"), written("2+ 1 3")) == 3
}

test "a shelved clause's funding doesn't matter" {
  expect change_count(written("0++ 1"), written("0 1")) == 0
  expect first_change(written("0++ 1 1"), written("0 2 2")) == 1
}

fn route(draft: Str, score: Int = 40, changes: Int = 2) -> Route {
  Route { draft: written(draft), score, changes }
}

test "fewer changes come first, then the higher score, then the topmost clause that differs" {
  (better, worse) = each(
    (route("3", changes: 1), route("0", score: 50)),
    (route("3", score: 41), route("0")),
    (route("1 0++ 3"), route("1 1 0")),
    (route("0++ 1++ 3"), route("0 2 0")),
    (route("1 2 3"), route("1 2+ 0")),
  )
  expect better.is_better_than(worse) and not worse.is_better_than(better)
}
