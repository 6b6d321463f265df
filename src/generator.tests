import crc
import ./chamber { seat_count }
import ./puzzle { is_win }

fn expect_sound(number: u32) {
  puzzle = deal(number)
  outcome = hold_votes(puzzle.session, puzzle.solution)
  expect is_win(outcome, puzzle.target) and not outcome.is_law.has(false)
  expect outcome.spent == puzzle.session.budget and outcome.score == puzzle.target + 2
  expect seat_count(puzzle.session.chamber) == 99
  expect puzzle.session.clauses.count(clause => clause.needs is not none) == 3
  expect puzzle.session.clauses.map(clause => clause.title[0]) == "ABCDEFGHI".bytes

  factions = puzzle.session.chamber
  expect factions.sum(bloc => bloc.stances.count(stance => stance is :deal_breaker)) == 4
  expect Set.of(factions.map(bloc => bloc.name)).size == 5
  expect factions.all(bloc => bloc.seats < 50)
}

test "any number deals a session by the rules, whose solution keeps all nine promises" (
  number: u32,
) {
  expect_sound(number)
}

test "so does each of the first 300, and the last" {
  for number in 0..300 { expect_sound(u32(number)) }
  expect_sound(u32.max_value())
}

test "a session depends on its number alone" {
  expect deal(7).session == deal(7).session and deal(7).session != deal(8).session
}

// Players pass session numbers on, so a number has to deal the same session in a later build too.
test "the first hundred sessions and the last haven't changed" {
  var checksum: u32 = 0
  for number in List.filled_by(100, at => u32(at)) + [u32.max_value()] {
    puzzle = deal(number)
    Session { chamber, clauses, budget } = puzzle.session
    factions = chamber.map(bloc => (bloc.name, bloc.seats, bloc.temper, bloc.stances))
    promises =
      clauses.map(clause => (clause.title, clause.price, clause.worth, clause.needs else -1))
    checksum = crc.crc32(checksum, "{factions} {promises} {budget} {puzzle.target}")
  }

  expect checksum == 485_302_124
}

test "drafting at random seldom wins" {
  var rng = random.new(-1), wins = 0
  for number in 1..=20 {
    puzzle = deal(u32(number))
    for _ in 0..100 {
      if is_win(hold_votes(puzzle.session, draw_solution(edit rng)), puzzle.target) { wins += 1 }
    }
  }

  expect wins < 20
}
