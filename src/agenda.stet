// The nine promised clauses, and the player's draft of where each one goes.

pub const clause_count = 9
pub const bill_count = 3

pub type ClauseId = Int where 0 <= it < clause_count

// Bills are voted on in this order.
pub type BillId = Int where 0 <= it < bill_count

pub type Price = Int where 1 <= it <= 3
pub type Worth = Int where 3 <= it <= 6

// A clause's price, and each faction's feeling about it, are multiplied by `scale`.
pub table Funding | scale: Int | bonus_points: Int {
  lean            | 1          | 0
  fair            | 2          | 1
  lavish          | 3          | 2
}

// Claims use this and not the table's columns, so that a slip in the table is caught.
pub spec fn multiplier(funding: Funding) -> Int {
  match funding {
    :lean => 1
    :fair => 2
    :lavish => 3
  }
}

pub table more_than(funding: Funding) -> Funding? {
  :lean   => :fair
  :fair   => :lavish
  :lavish => none
}

pub table less_than(funding: Funding) -> Funding? {
  :lean   => none
  :fair   => :lean
  :lavish => :fair
}

pub data Clause { title: Text, price: Price, worth: Worth, needs: ClauseId? = none }

pub fn Clause.cost(self, funding: Funding) -> Int {
  // No clause is free, so none can put money back in the treasury.
  claim 1 <= result <= 9
  claim result == @price * multiplier(funding)

  @price * funding.scale
}

pub fn Clause.points(self, funding: Funding) -> Int {
  // A promise that's kept never lowers the score.
  claim 3 <= result <= 8
  claim result == @worth + multiplier(funding) - 1

  @worth + funding.bonus_points
}

// A clause with no bill is on the shelf. It keeps its funding for when it's next put in one.
pub data Placement { bill: BillId? = none, funding: Funding = :lean }

// There's one placement for each clause, so no clause can be in two bills.
pub type Draft = [Placement; clause_count]

pub const blank_draft: Draft = [Placement {}; clause_count]

test "funding multiplies the price, and adds a point for each step" {
  clause = Clause { title: "Night Ferries", price: 2, worth: 4 }
  expect Funding.all.map(funding => clause.cost(funding)) == [2, 4, 6]
  expect Funding.all.map(funding => clause.points(funding)) == [4, 5, 6]
}
