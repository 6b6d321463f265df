import ./chamber { seat_count }
import ./puzzle { is_win }

fn expect_sound(number: u32) {
  puzzle = deal(number)
  outcome = hold_votes(puzzle.session, puzzle.solution)
  expect is_win(outcome, puzzle.target) and not outcome.is_law.has(false)
  expect seat_count(puzzle.session.chamber) == 99
  expect puzzle.session.clauses.count(clause => clause.needs is not none) == 3
  expect puzzle.session.clauses.map(clause => clause.title[0]) == "ABCDEFGHI".bytes
}

test "any number deals a session in which all nine promises can be kept" (number: u32) {
  expect_sound(number)
}

test "so does each of the first 300, and the last" {
  for number in 0..300 { expect_sound(u32(number)) }
  expect_sound(u32.max_value())
}

test "a session depends on its number alone" {
  expect deal(7).session == deal(7).session and deal(7).session != deal(8).session
}

test "drafting at random seldom wins" {
  var rng = random.new(-1), wins = 0
  for number in 1..=20 {
    puzzle = deal(u32(number))
    for _ in 0..100 {
      if is_win(hold_votes(puzzle.session, draw_plan(edit rng)), puzzle.target) { wins += 1 }
    }
  }

  expect wins < 20
}
