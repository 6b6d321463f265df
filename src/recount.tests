// Works out a draft's result from the facts on the screen, by the rules in the help. It's a model
// for the other tests, so it mustn't call any of the game's own code.
import ./player { Bloc, Facts, Promise }

pub data Recount {
  fates: List<Text>,  // In the words of the Fate column.
  bills: List<Count> = [],
  spent: Int = 0,
  score: Int = 0,
}

pub data Count { promises: List<Int>, votes: List<Vote>, backers: List<Text>, ayes: Int, noes: Int }

pub type Vote = nothing_to_vote_on | veto | opinion(Int)

pub fn Count.passes(self) -> Bool { @ayes > @noes }

pub fn recount(facts: Facts) -> Recount {
  var total = Recount { fates: List.filled(9, "shelf") }
  for bill in 0..3 {
    ids = List.filled_by(9, id => id).filter(id => facts.promises[id].bill == some(bill))

    // Each clause that's paid for "falls" until its bill has passed.
    var money = facts.budget - total.spent
    for id in ids {
      promise = facts.promises[id]
      if facts.needed_by(promise) is some(needed) and total.fates[needed] != "law" {
        total.fates[id] = "stuck"
      } else if promise.cost > money {
        total.fates[id] = "unpaid"
      } else {
        total.fates[id] = "falls"
        money -= promise.cost
      }
    }

    count = total.count_votes(facts, ids)
    for id in ids {
      if count.passes() and total.fates[id] == "falls" {
        total.fates[id] = "law"
        total.spent += facts.promises[id].cost
        total.score += facts.promises[id].points
      }
    }

    total.bills.push(count)
  }

  total
}

fn Recount.count_votes(self, facts: Facts, ids: [Int]) -> Count {
  var count = Count { promises: ids, votes: [], backers: [], ayes: 0, noes: 0 }
  for at, bloc in facts.blocs {
    vote = @vote(facts, ids, at)
    count.votes.push(vote)
    if vote is :opinion(sum) and sum > 0 {
      count.backers.push(bloc.name)
      count.ayes += bloc.seats
    } else {
      count.noes += bloc.seats
    }
  }

  count
}

fn Recount.vote(self, facts: Facts, ids: [Int], at: Int) -> Vote {
  if ids.all(id => @is_moot(id)) { return :nothing_to_vote_on }

  var sum = @mood(facts.blocs[at], @bills.size)
  for id in ids {
    feeling = facts.promises[id].feelings[at] else return :veto
    if not @is_moot(id) { sum += feeling }
  }

  :opinion(sum)
}

pub fn Recount.is_moot(self, id: Int) -> Bool { @fates[id] is "stuck" | "unpaid" }

pub fn Recount.mood(self, bloc: Bloc, bill: Int) -> Int {
  @bills[..bill]
    .filter(past => past.passes())
    .sum(past => if past.backers.has(bloc.name) { bloc.after_backing } else { bloc.after_opposing })
}

pub fn Recount.majorities(self) -> Int {
  Set.of(@bills.filter(count => count.passes()).map(count => count.backers)).size
}

pub fn Recount.wins(self, facts: Facts) -> Bool { @majorities() == 3 and @score >= facts.target }
