// Why a forecast never rules out votes that could still happen.
part of forecast

// Who votes aye on each bill.
pub type Ayes = [Backers; bill_count]

// Whether these are three different majorities, and the forecast doesn't understate anyone in them.
pub spec fn Forecast.leaves_open(self, factions: Chamber, is_complete: Bool, ayes: Ayes) -> Bool {
  opaque

  ayes[0] != ayes[1] and ayes[0] != ayes[2] and ayes[1] != ayes[2] and every bill in 0..bill_count {
    margin(factions, ayes[bill]) > 0 and every at in 0..faction_count {
      could = @opinions[bill][at] + @hopes[at] + mood_on(factions, ayes, bill, at) > 0
      if is_complete { ayes[bill][at] == could } else { could or not ayes[bill][at] }
    }
  }
}

pub spec fn margin(factions: Chamber, backers: Backers) -> Int {
  range_list(0, faction_count)
    .sum(at => if backers[at] { factions[at].seats } else { -factions[at].seats })
}

// A faction's mood once the bills before this one have passed.
pub spec fn mood_on(factions: Chamber, ayes: Ayes, bill: Int, at: FactionId) -> Int {
  temper = factions[at].temper
  range_list(0, bill_count).sum(earlier => {
    if earlier >= bill { 0 } else if ayes[earlier][at] { temper.after_aye } else { temper.after_no }
  })
}

spec fn is_on_track(
  factions: Chamber,
  is_complete: Bool,
  ayes: Ayes,
  bill: Int,
  moods: Opinions,
  possible: Ayes,
) -> Bool {
  opaque

  every at in 0..faction_count {
    mood = mood_on(factions, ayes, bill, at)
    moods[at] == mood or (moods[at] > mood and not is_complete)
  }
    and every earlier in 0..bill_count {
      earlier >= bill
        or is_between(
          sure_of(factions, possible[earlier], is_complete),
          ayes[earlier],
          possible[earlier],
        )
    }
}

spec fn sure_of(factions: Chamber, possible: Backers, is_complete: Bool) -> Backers {
  if is_complete {
    possible
  } else {
    needed_backers(factions, possible, lead_of(factions, possible))
  }
}

spec fn is_between(sure: Backers, ayes: Backers, possible: Backers) -> Bool {
  every at in 0..faction_count {
    (ayes[at] or not sure[at]) and (possible[at] or not ayes[at])
  }
}

// A majority among the possible backers has all those that are needed.
proof fn needed_backers_vote_aye(factions: Chamber, ayes: Backers, possible: Backers) {
  require margin(factions, ayes) > 0
  require every at in 0..faction_count { possible[at] or not ayes[at] }

  claim lead_of(factions, possible) > 0
  claim is_between(sure_of(factions, possible, false), ayes, possible)
}

// Neither of the forecast's tests rules out this bill, and it has the bill's backers right.
spec fn is_cleared(
  factions: Chamber,
  is_complete: Bool,
  ayes: Ayes,
  bill: BillId,
  possible: Ayes,
) -> Bool {
  sure = sure_of(factions, possible[bill], is_complete)
  lead_of(factions, possible[bill]) > 0
    and not (sure == possible[bill] and possible[..bill].has(sure))
    and is_between(sure, ayes[bill], possible[bill])
}

proof fn clears_bill(
  forecast: Forecast,
  factions: Chamber,
  is_complete: Bool,
  ayes: Ayes,
  bill: BillId,
  moods: Opinions,
  before: Ayes,
  possible: Ayes,
) {
  require forecast.leaves_open(factions, is_complete, ayes)
  require is_on_track(factions, is_complete, ayes, bill, moods, before)
  require possible[bill] == forecast.possible_backers(bill, moods)
  require every earlier in 0..bill { possible[earlier] == before[earlier] }

  claim is_cleared(factions, is_complete, ayes, bill, possible)

  needed_backers_vote_aye(factions, ayes[bill], possible[bill])
  sure = sure_of(factions, possible[bill], is_complete)
  prove is_between(sure, ayes[bill], possible[bill])
}

proof fn stays_on_track(
  factions: Chamber,
  is_complete: Bool,
  ayes: Ayes,
  bill: BillId,
  moods_before: Opinions,
  before: Ayes,
  moods: Opinions,
  possible: Ayes,
) {
  require is_on_track(factions, is_complete, ayes, bill, moods_before, before)
  require is_cleared(factions, is_complete, ayes, bill, possible)
  require moods == best_moods_after(
    factions,
    moods_before,
    possible[bill],
    sure_of(factions, possible[bill], is_complete),
  )
  require every earlier in 0..bill { possible[earlier] == before[earlier] }

  claim is_on_track(factions, is_complete, ayes, bill + 1, moods, possible)
}

pub spec fn are_appeals_of(appeals: Appeals, factions: Chamber, plan: Plan) -> Bool {
  every id in 0..clause_count {
    every at in 0..faction_count {
      appeals[id][at] == appeal_of(factions[at].stances[id], plan, id)
    }
  }
}

pub spec fn Forecast.adds_up(
  self,
  appeals: Appeals,
  draft: Draft,
  is_placed: [Bool; clause_count],
) -> Bool {
  opaque

  every at in 0..faction_count {
    @hopes[at] == hopes_of(appeals, is_placed, at) and every bill in 0..bill_count {
      @opinions[bill][at] == placed_appeal(appeals, draft, is_placed, bill, at)
    }
  }
}

spec fn hopes_of(appeals: Appeals, is_placed: [Bool; clause_count], at: FactionId) -> Int {
  range_list(0, clause_count).sum(id => if is_placed[id] { 0 } else { max(appeals[id][at], 0) })
}

spec fn placed_appeal(
  appeals: Appeals,
  draft: Draft,
  is_placed: [Bool; clause_count],
  bill: BillId,
  at: FactionId,
) -> Int {
  range_list(0, clause_count)
    .sum(id => if is_placed[id] and draft[id].bill == some(bill) { appeals[id][at] } else { 0 })
}

pub spec fn Forecast.follows(self, before: Forecast, appeal: Opinions, chosen: BillId?) -> Bool {
  every at in 0..faction_count {
    @hopes[at] == before.hopes[at] - max(appeal[at], 0) and every bill in 0..bill_count {
      @opinions[bill][at]
        == before.opinions[bill][at] + if chosen == some(bill) { appeal[at] } else { 0 }
    }
  }
}

pub proof fn still_adds_up(
  before: Forecast,
  after: Forecast,
  appeals: Appeals,
  draft: Draft,
  was_placed: [Bool; clause_count],
  is_placed: [Bool; clause_count],
  id: ClauseId,
) {
  require before.adds_up(appeals, draft, was_placed)
    and after.follows(before, appeals[id], draft[id].bill)
  require not was_placed[id]
  require every other in 0..clause_count { is_placed[other] == (was_placed[other] or other == id) }

  claim after.adds_up(appeals, draft, is_placed)

  prove every at in 0..faction_count {
    hopes_of(appeals, is_placed, at) == hopes_of(appeals, was_placed, at) - max(appeals[id][at], 0)
  } by {
    sum_differs_at(
      range_list(0, clause_count),
      id,
      other => if is_placed[other] { 0 } else { max(appeals[other][at], 0) },
      other => if was_placed[other] { 0 } else { max(appeals[other][at], 0) },
    )
  }

  prove every at in 0..faction_count {
    every bill in 0..bill_count {
      placed_appeal(appeals, draft, is_placed, bill, at)
        == placed_appeal(appeals, draft, was_placed, bill, at)
          + if draft[id].bill == some(bill) { appeals[id][at] } else { 0 }
    }
  } by {
    sum_differs_at(
      range_list(0, clause_count),
      id,
      other => if is_placed[other] and draft[other].bill == some(bill) {
        appeals[other][at]
      } else {
        0
      },
      other => if was_placed[other] and draft[other].bill == some(bill) {
        appeals[other][at]
      } else {
        0
      },
    )
  }
}

pub spec fn ayes_in(outcome: Outcome) -> Ayes {
  [backers_in(outcome, 0), backers_in(outcome, 1), backers_in(outcome, 2)]
}

spec fn backers_in(outcome: Outcome, bill: BillId) -> Backers {
  claim every at in 0..faction_count { result[at] == outcome.readings[bill].ballots[at].is_aye() }

  ballots = outcome.readings[bill].ballots
  [
    ballots[0].is_aye(),
    ballots[1].is_aye(),
    ballots[2].is_aye(),
    ballots[3].is_aye(),
    ballots[4].is_aye(),
  ]
}

// The forecast for a part of a winning draft leaves that draft's votes open.
pub proof fn a_win_is_left_open(
  forecast: Forecast,
  session: Session,
  target: Size,
  plan: Plan,
  appeals: Appeals,
  draft: Draft,
  is_placed: [Bool; clause_count],
) {
  require is_win(hold_votes(session, draft), target)
    and plan.describes(session, draft, clause_count)
  require are_appeals_of(appeals, session.chamber, plan)
    and forecast.adds_up(appeals, draft, is_placed)

  claim forecast.leaves_open(
    session.chamber,
    not is_placed.has(false),
    ayes_in(hold_votes(session, draft)),
  )

  outcome = hold_votes(session, draft)
  ayes = ayes_in(outcome)
  prove every bill in 0..bill_count {
    outcome.readings[bill].passed() and ayes[bill] == backers_in(outcome, bill)
  }

  prove ayes[0] != ayes[1] and ayes[0] != ayes[2] and ayes[1] != ayes[2]
  prove every bill in 0..bill_count { margin(session.chamber, ayes[bill]) > 0 } by {
    a_majority_has_a_margin(session, draft, bill)
  }

  prove every bill in 0..bill_count {
    every at in 0..faction_count {
      ayes[bill][at]
        == (opinion_of(appeals, draft, bill, at) + mood_on(session.chamber, ayes, bill, at) > 0)
    }
  } by {
    votes_by_appeal(session, plan, appeals, draft, bill, at)
  }

  prove every bill in 0..bill_count {
    every at in 0..faction_count {
      best = forecast.opinions[bill][at] + forecast.hopes[at]
      best >= opinion_of(appeals, draft, bill, at)
        and (is_placed.has(false) or best == opinion_of(appeals, draft, bill, at))
    }
  } by {
    hopes_are_high_enough(forecast, appeals, draft, is_placed, bill, at)
  }
}

spec fn opinion_of(appeals: Appeals, draft: Draft, bill: BillId, at: FactionId) -> Int {
  opaque

  range_list(0, clause_count)
    .sum(id => if draft[id].bill == some(bill) { appeals[id][at] } else { 0 })
}

proof fn hopes_are_high_enough(
  forecast: Forecast,
  appeals: Appeals,
  draft: Draft,
  is_placed: [Bool; clause_count],
  bill: BillId,
  at: FactionId,
) {
  require forecast.adds_up(appeals, draft, is_placed)

  claim forecast.opinions[bill][at] + forecast.hopes[at] >= opinion_of(appeals, draft, bill, at)
  claim is_placed.has(false)
    or forecast.opinions[bill][at] + forecast.hopes[at] == opinion_of(appeals, draft, bill, at)
}

proof fn a_majority_has_a_margin(session: Session, draft: Draft, bill: BillId) {
  require hold_votes(session, draft).readings[bill].passed()

  claim margin(session.chamber, backers_in(hold_votes(session, draft), bill)) > 0

  ballots = hold_votes(session, draft).readings[bill].ballots
  a_division_has_a_margin(session.chamber, ballots, backers_in(hold_votes(session, draft), bill))
}

proof fn a_division_has_a_margin(factions: Chamber, ballots: Ballots, backers: Backers) {
  require every at in 0..faction_count { backers[at] == ballots[at].is_aye() }

  claim divide(factions, ballots).passed() == (margin(factions, backers) > 0)

  prove factions.sum(bloc => bloc.seats)
    == factions[0].seats
      + factions[1].seats
      + factions[2].seats
      + factions[3].seats
      + factions[4].seats
}

proof fn mood_by_history(
  factions: Chamber,
  outcome: Outcome,
  bill: BillId,
  at: FactionId,
  history: History,
) {
  require every reading in outcome.readings { reading.passed() }
  require history.ayes
    == outcome.readings[..bill].count(past => past.passed() and past.ballots[at].is_aye())
  require history.noes
    == outcome.readings[..bill].count(past => past.passed() and not past.ballots[at].is_aye())

  claim mood_on(factions, ayes_in(outcome), bill, at) == factions[at].mood(history) <= 6

  (first, second) =
    (outcome.readings[0].ballots[at].is_aye(), outcome.readings[1].ballots[at].is_aye())
  prove history.ayes == Int(bill > 0 and first) + Int(bill > 1 and second)
  prove history.noes == Int(bill > 0 and not first) + Int(bill > 1 and not second)
}

proof fn a_veto_outweighs_the_rest(appeals: Appeals, draft: Draft, bill: BillId, at: FactionId) {
  require every id in 0..clause_count { appeals[id][at] <= 6 }
  require any id in 0..clause_count { draft[id].bill == some(bill) and appeals[id][at] == veto }

  claim opinion_of(appeals, draft, bill, at) <= veto + 48
}

// When every bill passes, a faction votes aye just when the appeals and its mood add up to over 0.
proof fn votes_by_appeal(
  session: Session,
  plan: Plan,
  appeals: Appeals,
  draft: Draft,
  bill: BillId,
  at: FactionId,
) {
  require every reading in hold_votes(session, draft).readings { reading.passed() }
  require plan.describes(session, draft, clause_count)
    and are_appeals_of(appeals, session.chamber, plan)

  claim hold_votes(session, draft).readings[bill].ballots[at].is_aye()
    == (opinion_of(appeals, draft, bill, at)
        + mood_on(session.chamber, ayes_in(hold_votes(session, draft)), bill, at)
      > 0)

  outcome = hold_votes(session, draft)
  reading = outcome.readings[bill]
  bloc = session.chamber[at]
  history = reading.histories[at]
  mood_by_history(session.chamber, outcome, bill, at, history)
  prove reading.ballots[at] == bloc.vote(reading.bill, history)
  prove reading.ballots[at] is not :nothing_to_enact
  prove every id in 0..clause_count {
    (if draft[id].bill == some(bill) { appeals[id][at] } else { 0 })
      == if bloc.stances[id].breaks_deal(reading.bill[id]) {
        veto
      } else {
        bloc.stances[id].appeal(reading.bill[id])
      }
  }

  if reading.ballots[at] is :vetoed {
    a_veto_outweighs_the_rest(appeals, draft, bill, at)
  } else {
    prove opinion_of(appeals, draft, bill, at)
      == range_list(0, clause_count).sum(id => bloc.stances[id].appeal(reading.bill[id]))
  }
}

pub proof fn only_placed_bills_count(
  forecast: Forecast,
  appeals: Appeals,
  first: Draft,
  second: Draft,
  is_placed: [Bool; clause_count],
) {
  require forecast.adds_up(appeals, first, is_placed)
  require every id in 0..clause_count { not is_placed[id] or first[id].bill == second[id].bill }

  claim forecast.adds_up(appeals, second, is_placed)
}
