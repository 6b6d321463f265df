// How one faction makes up its mind about one bill.
import ./agenda { Funding, bill_count, clause_count, multiplier }

// How a clause stands in one bill.
pub type Standing =
  | absent
  | live(Funding)  // It takes effect if the bill passes.
  | stuck          // The clause that it needs isn't law yet.
  | unpaid         // The money that's left can't cover it.

pub type Bill = [Standing; clause_count]

pub type Weight = Int where -2 <= it <= 2
pub type Stance = weighs(Weight) | deal_breaker

// What each bill that has already passed adds to a faction's opinion of the next one, by whether
// the faction voted for it or against it.
pub table Temper | after_aye: Int | after_no: Int {
  loyal          | 2              | 0
  sated          | -2             | 0
  bitter         | 0              | -2
  hungry         | 0              | 2
  tribal         | 1              | -1
  fickle         | -1             | 1
}

pub type BillTally = Int where 0 <= it <= bill_count

// How a faction voted on the bills that have passed so far.
pub data History { ayes: BillTally = 0, noes: BillTally = 0 }

pub type Seats = Int where 1 <= it <= 99

pub data Faction { name: Text, seats: Seats, temper: Temper, stances: [Stance; clause_count] }

// What one clause adds to a faction's opinion of a bill. A clause that would have no effect adds
// nothing.
pub fn Stance.appeal(self, standing: Standing) -> Int {
  claim -6 <= result <= 6
  claim if standing is not :live(_) { result == 0 }

  // A clause that's liked helps and one that's disliked hurts, the more so the better it's funded.
  claim if self is :weighs(weight) and standing is :live(funding) {
    result.sign() == weight.sign() and result == weight * multiplier(funding)
  }

  if self is :weighs(weight) and standing is :live(funding) { weight * funding.scale } else { 0 }
}

// A deal breaker is a matter of principle, so it counts even if it would have no effect.
pub fn Stance.breaks_deal(self, standing: Standing) -> Bool {
  self is :deal_breaker and standing is not :absent
}

pub fn Faction.mood(self, history: History) -> Int {
  history.ayes * @temper.after_aye + history.noes * @temper.after_no
}

pub type Ballot =
  | weighed(Int)      // The sum of each clause's appeal and the faction's mood.
  | vetoed            // The bill has a deal breaker.
  | nothing_to_enact  // The bill has no clauses, or they're all stuck or unpaid.

pub fn Ballot.is_aye(self) -> Bool { self is :weighed(opinion) and opinion > 0 }

pub fn Faction.vote(self, bill: Bill, history: History) -> Ballot {
  // Nothing buys a faction's vote for its deal breaker.
  claim if result.is_aye() {
    every id in 0..clause_count { @stances[id] is not :deal_breaker or bill[id] is :absent }
  }

  // Nor does any mood buy its vote for a bill that would enact nothing.
  claim if result.is_aye() {
    any id in 0..clause_count { bill[id] is :live(_) }
  }

  claim (result is :nothing_to_enact) == every id in 0..clause_count { bill[id] is not :live(_) }
  claim (result is :vetoed)
    == (result is not :nothing_to_enact
      and any id in 0..clause_count { @stances[id] is :deal_breaker and bill[id] is not :absent })
  claim if result is :weighed(sum) {
    result.is_aye() == (sum > 0)
      and sum
        == range_list(0, clause_count).sum(id => @stances[id].appeal(bill[id]))
          + history.ayes * @temper.after_aye
          + history.noes * @temper.after_no
  }

  if bill.all(standing => standing is not :live(_)) { return :nothing_to_enact }

  var opinion = @mood(history)
  for id in 0..clause_count {
    if @stances[id].breaks_deal(bill[id]) { return :vetoed }
    opinion += @stances[id].appeal(bill[id])
  }

  :weighed(opinion)
}

// After the same history, giving a faction more of what it likes, or less of what it dislikes,
// never loses its vote, so long as there's still something to enact. Read from `better` to `bill`,
// this also says that the opposite never wins it.
pub proof fn a_better_offer_keeps_a_vote(
  bloc: Faction,
  history: History,
  bill: Bill,
  better: Bill,
) {
  require any id in 0..clause_count { better[id] is :live(_) }
  require every id in 0..clause_count {
    match bloc.stances[id] {
      :deal_breaker => better[id] is :absent
      :weighs(weight) => (weight <= 0 or amount(better[id]) >= amount(bill[id]))
        and (weight >= 0 or amount(better[id]) <= amount(bill[id]))
    }
  }

  claim if bloc.vote(bill, history).is_aye() { bloc.vote(better, history).is_aye() }
}

// How much of a clause a bill would deliver.
spec fn amount(standing: Standing) -> Int {
  if standing is :live(funding) { multiplier(funding) } else { 0 }
}
