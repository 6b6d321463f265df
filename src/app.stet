// The game in progress, and what the player can do to it.
import ./agenda { BillId, ClauseId, Draft, Funding, Placement, clause_count }
import ./generator
import ./paged_map { PagedMap }
import ./passage { Outcome, hold_votes }
import ./puzzle { Puzzle, is_win, the_shelf_wins_nothing }
import ./route { Route, change_count, first_change, is_change, outranks }
import ./search { is_best_possible, route_to }
import ./work { Work, beats, no_work }

part proofs/app

pub type Screen = help | drafting | results | solution

// What the whip has just said, which is about the clause under the cursor.
pub type Remark = nudge(changes: Int, score: Int) | progress(changes_left: Int) | nothing_better

// What lasts only until the player goes to another session.
pub type Visit {
  pub readonly screen: Screen = :drafting,
  // The cursor's row and column.
  pub readonly clause: ClauseId = 0,
  pub readonly bill: BillId = 0,
  earlier_drafts: List<Draft> = [],
  // This lasts until the draft, the cursor or the screen changes.
  pub readonly remark: Remark? = none,
  // The whip's goal for this draft, once it's been found. A search is too slow for a held key.
  goal: Route? = none,
}

pub type App {
  // These five are about the session in play, whose number settles the next two.
  pub readonly number: u32,
  pub readonly puzzle: Puzzle,
  pub readonly best_possible: Int,
  pub readonly work: Work = Work {},
  pub readonly visit: Visit = Visit {},

  // The rest is about the whole game. This has each session's work as it was last left, by number.
  set_aside: PagedMap<Work> = PagedMap.new(),
  // Whether any session's draft has changed since the game began, even if that was undone.
  pub readonly has_drafted: Bool = false,
  // The question stands over the screen, which is as it was if the player stays.
  pub readonly is_asking_to_quit: Bool = false,
}
  // Sessions: each is the one that its number deals, and nothing done in one changes another.
  claim @puzzle == generator.deal(@number) and is_best_possible(@puzzle, @best_possible)
  claim every method except [go_to, next_session, previous_session] {
    @number == old @number and @puzzle == old @puzzle
  }
  claim every method {
    every other: u32 {
      other == old @number or @work_in(other) == (old self).work_in(other)
    }
  }

  // The best so far: it's true in this session and in each that's been left, and never falls.
  claim @work.has_true_best(@puzzle)
  claim every number: u32 {
    if @set_aside.get(number) is some(work) { work.has_true_best(generator.deal(number)) }
  }
  claim every method except [go_to, next_session, previous_session] {
    @work.keeps_or_beats_best(@puzzle, old @work)
  }

  // Clues and tips: none goes uncounted, and the solution's screen is a clue for every clause.
  claim every method except [go_to, next_session, previous_session] {
    @work.keeps_clues_and_tips(old @work)
  }
  claim if @visit.screen is :solution {
    every id in 0..clause_count { @work.has_clue[id] }
  }

  // Looking: only a move, or going to another session, touches the draft, the best so far or what's
  // to undo. So nothing else changes the whip's advice, or makes it cost a tip.
  claim every pub method except [
    put_in,
    shelve,
    toggle,
    fund_more,
    fund_less,
    ask_clerk,
    follow_whip,
    undo,
    restore_best,
    copy_solution,
    next_session,
    previous_session,
  ] {
    @work.draft == old @work.draft
      and @work.best == old @work.best
      and @visit.earlier_drafts == old @visit.earlier_drafts
      and (@work.is_tip_counted or not old @work.is_tip_counted)
  }

  // The whip: a goal that's kept is the one that a new search would find. Its words are about that
  // goal, unless nothing is better. While they stand no key searches, so a held one doesn't stall.
  claim if @visit.goal is some(goal) { is_best_goal(@puzzle, @work, goal) }
  claim if @visit.remark is not none {
    @visit.goal is not none or @work.has_reached(@best_possible)
  }
  claim every pub method except [next_session, previous_session] {
    if old @visit.remark is not none { search.best_route never called }
  }

  // Quitting: the first change of any draft is noted for good, and nothing else is taken for one.
  // Until then, there's nothing to lose in any session.
  claim every pub method {
    @has_drafted
      == (old @has_drafted or (@number == old @number and @work.draft != old @work.draft))
  }
  claim if not @has_drafted {
    @work.has_nothing_to_lose() and @visit.earlier_drafts.is_empty() and every number: u32 {
      if @set_aside.get(number) is some(work) { work.has_nothing_to_lose() }
    }
  }

pub fn App.new(number: u32) -> App {
  claim result.number == number and result.is_just_opened() and not result.has_drafted
  claim every other: u32 { result.work_in(other) == no_work() }

  puzzle = generator.deal(number)
  App { number, puzzle, best_possible: search.best_possible(puzzle) }
}

// The numbers go round in a circle.
pub fn App.next_session(edit self) {
  claim @number == if old @number == 4294967295 { 0 } else { old @number + 1 }
  claim @is_just_opened() and @has_same_work(old self)

  @go_to(@number +% 1)
}

pub fn App.previous_session(edit self) {
  claim @number == if old @number == 0 { 4294967295 } else { old @number - 1 }
  claim @is_just_opened() and @has_same_work(old self)

  @go_to(@number -% 1)
}

// Sets this session's work aside, and opens another with whatever was left there.
fn App.go_to(edit self, number: u32) {
  claim @number == number and @is_just_opened() and @has_same_work(old self)

  @set_aside.put(@number, @work)
  work = @set_aside.get(number) else Work {}
  self = App { ..App.new(number), work, set_aside: @set_aside, has_drafted: @has_drafted }
}

// The draft that the screen is about.
pub fn App.shown_draft(self) -> Draft {
  if @visit.screen is :solution { @puzzle.solution } else { @work.draft }
}

pub fn App.outcome(self) -> Outcome {
  // The solution that's shown wins the very session that's being played. Any other screen is about
  // the player's own draft.
  claim if @visit.screen is :solution {
    is_win(result, @puzzle.target)
  } else {
    result == hold_votes(@puzzle.session, @work.draft)
  }

  hold_votes(@puzzle.session, @shown_draft())
}

pub fn App.open(edit self, screen: Screen) {
  claim @visit.screen == screen
    and @work.tips == old @work.tips
    and @visit.clause == old @visit.clause
    and @visit.bill == old @visit.bill

  if screen != @visit.screen { @visit.remark = none }
  if screen is :solution { @work.has_clue = [true; clause_count] }
  @visit.screen = screen
}

// Neither the question nor staying changes anything else, in any session.
pub fn App.ask_to_quit(edit self) {
  claim identical(self, App { ..old self, is_asking_to_quit: true })

  @is_asking_to_quit = true
}

pub fn App.keep_playing(edit self) {
  claim identical(self, App { ..old self, is_asking_to_quit: false })

  @is_asking_to_quit = false
}

fn App.point_at(edit self, clause: ClauseId, bill: BillId) {
  if clause != @visit.clause or bill != @visit.bill { @visit.remark = none }
  @visit.clause = clause
  @visit.bill = bill
}

// The cursor stops at the table's edges.
pub fn App.move_cursor(edit self, down: Int = 0, right: Int = 0) {
  @point_at(
    ClauseId.of(@visit.clause + down) else @visit.clause,
    BillId.of(@visit.bill + right) else @visit.bill,
  )
}

// Where the clause under the cursor is, and how it's funded.
pub fn App.placement(self) -> Placement { @work.draft[@visit.clause] }

// The cursor follows the clause, so that the reasons on the screen are about its new bill.
pub fn App.put_in(edit self, bill: BillId) {
  @point_at(@visit.clause, bill)
  @place(Placement { ..@placement(), bill })
}

pub fn App.shelve(edit self) { @place(Placement { ..@placement(), bill: none }) }

pub fn App.toggle(edit self) {
  if @placement().bill == some(@visit.bill) { @shelve() } else { @put_in(@visit.bill) }
}

pub fn App.fund_more(edit self) {
  if agenda.more_than(@placement().funding) is some(funding) { @fund(funding) }
}

pub fn App.fund_less(edit self) {
  if agenda.less_than(@placement().funding) is some(funding) { @fund(funding) }
}

fn App.fund(edit self, funding: Funding) { @place(Placement { ..@placement(), funding }) }

// Places and funds the clause under the cursor as the solution does.
pub fn App.ask_clerk(edit self) {
  claim @visit.clause == old @visit.clause
    and @work.draft[@visit.clause] == @puzzle.solution[@visit.clause]
  claim @work.has_clue[@visit.clause]

  // A clue leaves the rest of the player's work alone, and the session too.
  claim @puzzle == old @puzzle
  claim every id in 0..clause_count {
    id == @visit.clause or @work.draft[id] == (old @work.draft)[id]
  }

  @work.has_clue[@visit.clause] = true
  clue = @puzzle.solution[@visit.clause]
  @point_at(@visit.clause, clue.bill else @visit.bill)
  @place(clue)
}

pub fn App.copy_solution(edit self) {
  require @visit.screen is :solution

  // The player is given a win in the very session that they were playing.
  claim @puzzle == old @puzzle and is_win(hold_votes(@puzzle.session, @work.draft), @puzzle.target)
  claim @work.clue_count() == clause_count

  @redraft(@puzzle.solution)
  @open(:drafting)
}

// Moves the cursor to the whip's clause.
pub fn App.ask_whip(edit self) {
  claim @work.draft == old @work.draft
    and @work.best == old @work.best
    and @visit.bill == old @visit.bill

  // What the whip says is true, and advice is always counted.
  claim match @visit.remark {
    some(:nudge(changes, score)) =>
      is_nearest(@puzzle, @work, changes, score) and @work.is_tip_counted
    some(:nothing_better) => @work.has_reached(@best_possible) and @work.tips == old @work.tips
    else => false
  }

  (goal, clause) = @consult_whip() else return

  // This leads from what `consult_whip` claims of the goal to what the player is told.
  proof the_goal_is_nearest(@puzzle, @work, goal)
  @point_at(clause, @visit.bill)
  @visit.remark = :nudge(goal.changes, goal.score)
}

// Makes the first of the changes that the whip advises.
pub fn App.follow_whip(edit self) {
  // Pressing W again and again beats the best so far in just the number of changes that the whip
  // first named, and with the score that it named.
  claim every changes: Int {
    every score: Int {
      if is_nearest(@puzzle, old @work, changes, score) {
        @is_one_change_nearer(old @work, changes, score)
      }
    }
  }

  (goal, clause) = @consult_whip() else return
  spec before = @work
  proof the_goal_is_nearest(@puzzle, before, goal)
  wanted = goal.draft[clause]
  @point_at(clause, wanted.bill else @visit.bill)
  @place(if wanted.bill is none { Placement { ..@work.draft[clause], bill: none } } else { wanted })
  proof one_change_nearer(@puzzle, before, goal, clause, @work.draft)
  if goal.changes > 1 {
    rest = Route { ..goal, changes: goal.changes - 1 }
    proof the_goal_is_nearest(@puzzle, @work, rest)
    @visit.goal = rest
    @visit.remark = :progress(rest.changes)
  }
}

// Returns the whip's goal and its clause, for a tip. If nothing beats the best so far, the whip
// says so for free.
fn App.consult_whip(edit self) -> (Route, ClauseId)? {
  claim @puzzle == old @puzzle
    and @work.draft == old @work.draft
    and @work.best == old @work.best
    and @visit.bill == old @visit.bill

  // The goal is the best there is, and its clause has yet to be changed.
  claim if result is some((goal, clause)) {
    @visit.goal == some(goal)
      and is_best_goal(@puzzle, @work, goal)
      and is_change(@work.draft[clause], goal.draft[clause])
  } else {
    @visit.remark == some(:nothing_better)
      and @work.has_reached(@best_possible)
      and every draft: Draft { not beats(@puzzle, draft, @work.best) }
  }

  // Only advice costs a tip, and only once for each draft.
  claim if result is not none {
    @work.is_tip_counted and @work.tips == old @work.tips + Int(not old @work.is_tip_counted)
  } else {
    @work.tips == old @work.tips
  }

  if @visit.goal is none and @work.score_to_reach() <= @best_possible {
    @visit.goal = search.best_route(@puzzle, @work.draft, @work.score_to_reach())
  }

  goal = @visit.goal else {
    @visit.remark = :nothing_better
    return none
  }

  @work.count_tip()
  clause = first_change(@work.draft, goal.draft) else panic("the draft beats the best so far")
  (goal, clause)
}

pub fn App.undo(edit self) {
  if @visit.earlier_drafts.pop() is some(draft) { @put_on_table(draft) }
}

pub fn App.restore_best(edit self) {
  if @work.best is some(best) { @redraft(best.draft) }
}

fn App.place(edit self, placement: Placement) {
  claim @visit.clause == old @visit.clause and @work.tips == old @work.tips
  claim every id in 0..clause_count {
    @work.draft[id] == if id == @visit.clause { placement } else { (old @work.draft)[id] }
  }

  claim if @work.draft != old @work.draft { @visit.remark is none and @has_drafted }

  // The new draft becomes the best so far just if it beats the old one.
  claim if beats(@puzzle, @work.draft, old @work.best) {
    @work.best is some(best)
      and best.draft == @work.draft
      and best.score == hold_votes(@puzzle.session, @work.draft).score
  } else {
    @work.best == old @work.best
  }

  var draft = copy @work.draft
  draft[@visit.clause] = placement
  @redraft(draft)
}

fn App.redraft(edit self, draft: Draft) {
  claim @work.draft == draft and (draft == old @work.draft or @visit.remark is none)

  if draft == @work.draft { return }

  earlier = @work.draft
  @put_on_table(draft)

  // This comes last. App's claims have to hold at each call, and they allow nothing to undo until
  // `put_on_table` has set `has_drafted`.
  @visit.earlier_drafts.push(earlier)
}

// Every change of the draft ends here.
fn App.put_on_table(edit self, draft: Draft) {
  @work.set_draft(@puzzle, draft)
  @visit.goal = none
  @visit.remark = none
  @has_drafted = true
}

// The player's work in any session, whether it's the one in play, one that was left or neither.
spec fn App.work_in(self, number: u32) -> Work {
  if number == @number { @work } else { @set_aside.get(number) else no_work() }
}

spec fn App.has_same_work(self, other: App) -> Bool {
  every number: u32 { @work_in(number) == other.work_in(number) }
}

spec fn App.is_just_opened(self) -> Bool {
  @visit.screen is :drafting
    and @visit.clause == 0
    and @visit.bill == 0
    and @visit.remark is none
    and @visit.earlier_drafts.is_empty()
}

// One change has been made, for one tip. If it was the last, the draft is the new best so far.
// Otherwise there's one fewer to make for the same score, and the whip says so.
spec fn App.is_one_change_nearer(self, before: Work, changes: Int, score: Int) -> Bool {
  change_count(before.draft, @work.draft) == 1
    and (before.is_tip_counted or @work.tips == before.tips + 1)
    and if changes == 1 {
      @work.best is some(best)
        and best.draft == @work.draft
        and best.score == score
        and @visit.remark is none
    } else {
      @work.best == before.best
        and is_nearest(@puzzle, @work, changes - 1, score)
        and @visit.remark is some(:progress(left))
        and left == changes - 1
    }
}

// There are two ways to say that the whip is right. `is_nearest` is its promise to the player, who
// is told only a number of changes and a score. Several drafts may fit those, so a goal that's kept
// between keys needs `is_best_goal`, which settles the ties too. `the_goal_is_nearest` proves the
// first from the second.

// So many changes beat the best so far with this score. No fewer would do, and as many score no
// more.
spec fn is_nearest(puzzle: Puzzle, work: Work, changes: Int, score: Int) -> Bool {
  any goal: Draft {
    beats(puzzle, goal, work.best)
      and change_count(work.draft, goal) == changes
      and hold_votes(puzzle.session, goal).score == score
  }
    and every rival: Draft {
      if beats(puzzle, rival, work.best) {
        change_count(work.draft, rival) > changes
          or (change_count(work.draft, rival) == changes
            and hold_votes(puzzle.session, rival).score <= score)
      }
    }
}

// The goal beats the best so far. No other draft that does is nearer, or as near and ahead on a
// tie.
spec fn is_best_goal(puzzle: Puzzle, work: Work, goal: Route) -> Bool {
  beats(puzzle, goal.draft, work.best)
    and goal == route_to(puzzle, work.draft, goal.draft)
    and every rival: Draft {
      if beats(puzzle, rival, work.best) { not outranks(route_to(puzzle, work.draft, rival), goal) }
    }
}
