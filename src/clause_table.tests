import ./agenda { Draft }
import ./player { Bloc, Game, Promise }

test "the table shows the session and the draft as they are" (number: u32, draft: Draft) {
  puzzle = App.new(number).puzzle
  session = puzzle.session
  var game = Game(number, draft)
  facts = game.press("").facts()
  expect facts.budget == session.budget and facts.target == puzzle.target
  expect facts.blocs == session.chamber.map(bloc => Bloc {
    name: bloc.name,
    seats: bloc.seats,
    after_backing: bloc.temper.after_aye,
    after_opposing: bloc.temper.after_no,
  })

  for id, clause in session.clauses {
    times = 1 + Int(draft[id].funding)
    expect facts.promises[id] == Promise {
      title: clause.title,
      needs: if clause.needs is some(other) { "ABCDEFGHI"[other..other + 1] } else { "" },
      bill: draft[id].bill,
      coins: if draft[id].bill is none { "" } else { "$".repeat(times) },
      cost: clause.price * times,
      points: clause.worth + times - 1,
      feelings: session.chamber.map(bloc => feeling(bloc.stances[id], times)),
    }
  }
}

fn feeling(stance: Stance, times: Int) -> Int? {
  if stance is :weighs(weight) { weight * times } else { none }
}
