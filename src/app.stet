// The game in progress, and what the player can do to it.
import ./agenda { BillId, ClauseId, Draft, Funding, Placement, blank_draft, clause_count }
import ./generator
import ./paged_map { PagedMap }
import ./passage { Outcome, hold_votes }
import ./puzzle { Puzzle, is_win, the_shelf_wins_nothing }
import ./route { Route, change_count, first_change, is_change }
import ./search { is_best_possible, wins_with }

part proofs/app

pub type Screen = help | drafting | results | solution

pub data Win { draft: Draft, score: Size }

// What the whip has just said, which is about the clause under the cursor.
pub type Remark = nudge(changes: Int, score: Int) | progress(changes_left: Int) | nothing_better

// What's kept of a session when the player leaves it. The clues and tips go with the draft, or
// leaving and coming back would pass the clerk's work off as the player's.
data Work {
  draft: Draft,
  best: Win?,
  has_clue: [Bool; clause_count],
  tips: Size,
  is_tip_counted: Bool,
}

pub type App {
  pub readonly screen: Screen = :drafting,
  pub readonly number: u32,
  pub readonly puzzle: Puzzle,
  pub readonly best_possible: Int,
  pub readonly draft: Draft = blank_draft,
  // The cursor's row and column.
  pub readonly clause: ClauseId = 0,
  pub readonly bill: BillId = 0,
  // The clauses whose place in the solution the player has seen. Undoing doesn't unsee them.
  has_clue: [Bool; clause_count] = [false; clause_count],
  earlier_drafts: List<Draft> = [],
  // The first draft to win with the highest score so far. Undoing doesn't lower it.
  pub readonly best: Win? = none,
  // This lasts until the draft, the cursor or the screen changes.
  pub readonly remark: Remark? = none,
  // The whip's goal for this draft, once it's been found. A search is too slow for a held key.
  goal: Route? = none,
  // How often the whip has advised. Asking again is free until the draft changes.
  pub readonly tips: Size = 0,
  is_tip_counted: Bool = false,
  // Each session's work as it was last left, by the session's number.
  set_aside: PagedMap<Work> = PagedMap.new(),
  // Whether any session's draft has changed since the game began, even if that was undone.
  pub readonly has_drafted: Bool = false,
  // The question stands over the screen, which is as it was if the player stays.
  pub readonly is_asking_to_quit: Bool = false,
}
  claim @puzzle == generator.deal(@number) and is_best_possible(@puzzle, @best_possible)

  // The best so far is a real win, and the draft in the table never beats it.
  claim if @best is some(best) {
    wins_with(@puzzle, best.draft, 0)
      and best.score == hold_votes(@puzzle.session, best.draft).score
  }
  claim not beats(@puzzle, @draft, @best)

  // The same goes for each session that's been left.
  claim every number: u32 {
    if @set_aside.get(number) is some(work) { has_true_best(generator.deal(number), work) }
  }

  // It only gives way to a draft that's in the table and beats it.
  claim every method except [go_to, next_session, previous_session] {
    @number == old @number
      and @puzzle == old @puzzle
      and (@best == old @best
        or (@best?.draft == some(@draft) and beats(@puzzle, @draft, old @best)))
  }

  // The solution is never on the screen without counting as a clue for every clause.
  claim if @screen is :solution {
    every id in 0..clause_count { @has_clue[id] }
  }

  // No clue or tip is ever forgotten, and a tip is free only if one was counted on this very draft.
  claim every method except [go_to, next_session, previous_session] {
    @tips >= old @tips
      and every id in 0..clause_count { @has_clue[id] or not (old @has_clue)[id] }
      and (not @is_tip_counted
        or (@draft == old @draft and (old @is_tip_counted or @tips > old @tips)))
  }

  // Only a move, or going to another session, touches the draft, the best so far or what's to undo.
  // The whip goes by the first two, so nothing else changes its advice, or makes it cost a tip.
  claim every pub method except [
    put_in,
    shelve,
    toggle,
    fund_more,
    fund_less,
    ask_clerk,
    follow_whip,
    undo,
    restore_best,
    copy_solution,
    next_session,
    previous_session,
  ] {
    @draft == old @draft
      and @best == old @best
      and @earlier_drafts == old @earlier_drafts
      and (@is_tip_counted or not old @is_tip_counted)
  }

  // A goal that's kept is the one that a new search would find, ties and all.
  claim if @goal is some(goal) { is_best_goal(@puzzle, @draft, @best, goal) }

  // The whip's words are about that goal, unless nothing can beat the best so far.
  claim if @remark is not none {
    @goal is not none or (@best is some(best) and best.score == @best_possible)
  }

  // While the whip's words stand, no key starts another search. So one that's held doesn't search
  // at each repeat.
  claim every pub method except [next_session, previous_session] {
    if old @remark is not none { search.best_route never called }
  }

  // Nothing that's done in one session changes the work in another.
  claim every method {
    every other: u32 {
      other == old @number or @work_in(other) == (old self).work_in(other)
    }
  }

  // The first change of any draft is noted for good, and nothing else is taken for one.
  claim every pub method {
    @has_drafted == (old @has_drafted or (@number == old @number and @draft != old @draft))
  }

  // Until then, quitting can't lose a draft or a win, in any session.
  claim if not @has_drafted {
    @draft == blank_draft and @best is none and @earlier_drafts.is_empty() and every number: u32 {
      if @set_aside.get(number) is some(work) { work.draft == blank_draft and work.best is none }
    }
  }

pub fn App.new(number: u32) -> App {
  claim result.number == number and result.is_just_opened() and not result.has_drafted
  claim every other: u32 { result.work_in(other) == no_work() }

  puzzle = generator.deal(number)
  App { number, puzzle, best_possible: search.best_possible(puzzle) }
}

// The numbers go round in a circle.
pub fn App.next_session(edit self) {
  claim @number == if old @number == 4294967295 { 0 } else { old @number + 1 }
  claim @is_just_opened() and @has_same_work(old self)

  @go_to(@number +% 1)
}

pub fn App.previous_session(edit self) {
  claim @number == if old @number == 0 { 4294967295 } else { old @number - 1 }
  claim @is_just_opened() and @has_same_work(old self)

  @go_to(@number -% 1)
}

// Sets this session's work aside, and opens another with whatever was left there.
fn App.go_to(edit self, number: u32) {
  claim @number == number and @is_just_opened() and @has_same_work(old self)

  @set_aside.put(@number, Work {
    draft: @draft,
    best: @best,
    has_clue: @has_clue,
    tips: @tips,
    is_tip_counted: @is_tip_counted,
  })

  self = App { ..App.new(number), set_aside: @set_aside, has_drafted: @has_drafted }
  if @set_aside.get(number) is some(work) {
    @draft = work.draft
    @best = work.best
    @has_clue = work.has_clue
    @tips = work.tips
    @is_tip_counted = work.is_tip_counted
  }
}

// The draft that the screen is about.
pub fn App.shown_draft(self) -> Draft {
  if @screen is :solution { @puzzle.solution } else { @draft }
}

pub fn App.outcome(self) -> Outcome {
  // The solution that's shown wins the very session that's being played. Any other screen is about
  // the player's own draft.
  claim if @screen is :solution {
    is_win(result, @puzzle.target)
  } else {
    result == hold_votes(@puzzle.session, @draft)
  }

  hold_votes(@puzzle.session, @shown_draft())
}

pub fn App.open(edit self, screen: Screen) {
  claim @screen == screen and @tips == old @tips and @clause == old @clause and @bill == old @bill

  if screen != @screen { @remark = none }
  if screen is :solution { @has_clue = [true; clause_count] }
  @screen = screen
}

// Neither the question nor staying changes anything else, in any session.
pub fn App.ask_to_quit(edit self) {
  claim identical(self, App { ..old self, is_asking_to_quit: true })

  @is_asking_to_quit = true
}

pub fn App.keep_playing(edit self) {
  claim identical(self, App { ..old self, is_asking_to_quit: false })

  @is_asking_to_quit = false
}

fn App.point_at(edit self, clause: ClauseId, bill: BillId) {
  if clause != @clause or bill != @bill { @remark = none }
  @clause = clause
  @bill = bill
}

// The cursor stops at the table's edges.
pub fn App.move_cursor(edit self, down: Int = 0, right: Int = 0) {
  @point_at(ClauseId.of(@clause + down) else @clause, BillId.of(@bill + right) else @bill)
}

// The cursor follows the clause, so that the reasons on the screen are about its new bill.
pub fn App.put_in(edit self, bill: BillId) {
  @point_at(@clause, bill)
  @place(Placement { ..@draft[@clause], bill })
}

pub fn App.shelve(edit self) { @place(Placement { ..@draft[@clause], bill: none }) }

pub fn App.toggle(edit self) {
  if @draft[@clause].bill == some(@bill) { @shelve() } else { @put_in(@bill) }
}

pub fn App.fund_more(edit self) {
  if agenda.more_than(@draft[@clause].funding) is some(funding) { @fund(funding) }
}

pub fn App.fund_less(edit self) {
  if agenda.less_than(@draft[@clause].funding) is some(funding) { @fund(funding) }
}

fn App.fund(edit self, funding: Funding) { @place(Placement { ..@draft[@clause], funding }) }

// Places and funds the clause under the cursor as the solution does.
pub fn App.ask_clerk(edit self) {
  claim @clause == old @clause and @draft[@clause] == @puzzle.solution[@clause]
  claim @has_clue[@clause]

  // A clue leaves the rest of the player's work alone, and the session too.
  claim @puzzle == old @puzzle
  claim every id in 0..clause_count { id == @clause or @draft[id] == (old @draft)[id] }

  @has_clue[@clause] = true
  clue = @puzzle.solution[@clause]
  @point_at(@clause, clue.bill else @bill)
  @place(clue)
}

pub fn App.copy_solution(edit self) {
  require @screen is :solution

  // The player is given a win in the very session that they were playing.
  claim @puzzle == old @puzzle and is_win(hold_votes(@puzzle.session, @draft), @puzzle.target)
  claim @clue_count() == clause_count

  @redraft(@puzzle.solution)
  @open(:drafting)
}

pub fn App.clue_count(self) -> Size {
  claim result == range_list(0, clause_count).count(id => @has_clue[id])

  @has_clue.count(is_advised => is_advised)
}

// Moves the cursor to the whip's clause.
pub fn App.ask_whip(edit self) {
  claim @draft == old @draft and @best == old @best and @bill == old @bill

  // What the whip says is true, and advice is always counted.
  claim match @remark {
    some(:nudge(changes, score)) =>
      is_nearest(@puzzle, @draft, @best, changes, score) and @is_tip_counted
    some(:nothing_better) =>
      @best is some(best) and best.score == @best_possible and @tips == old @tips
    else => false
  }

  (route, clause) = @consult_whip() else return
  @point_at(clause, @bill)
  @remark = :nudge(route.changes, route.score)
}

// Makes the first of the changes that the whip advises.
pub fn App.follow_whip(edit self) {
  // It makes one change, and that leaves one fewer to make for the same score. So pressing W again
  // and again beats the best so far in just the number of changes that the whip first named.
  claim every changes: Int {
    every score: Int {
      if is_nearest(@puzzle, old @draft, old @best, changes, score) {
        change_count(old @draft, @draft) == 1
          and (old @is_tip_counted or @tips == old @tips + 1)
          and if changes == 1 {
            @best is some(best) and best.draft == @draft and best.score == score and @remark is none
          } else {
            @best == old @best
              and is_nearest(@puzzle, @draft, @best, changes - 1, score)
              and @remark is some(:progress(left))
              and left == changes - 1
          }
      }
    }
  }

  (route, clause) = @consult_whip() else return
  advice = route.draft[clause]
  spec before = self
  @point_at(clause, advice.bill else @bill)
  @place(if advice.bill is none { Placement { ..@draft[clause], bill: none } } else { advice })
  proof one_change_nearer(@puzzle, before.draft, before.best, route, clause, @draft)
  prove if route.changes == 1 {
    @best is some(best) and best.draft == @draft and best.score == route.score
  } else {
    @best == before.best
  }

  if route.changes > 1 {
    proof the_goal_stays(@puzzle, before.draft, before.best, route, clause, @draft)
    @goal = Route { ..route, changes: route.changes - 1 }
    @remark = :progress(route.changes - 1)
  }
}

// Returns the whip's goal and its clause, for a tip. If nothing beats the best so far, the whip
// says so for free.
fn App.consult_whip(edit self) -> (Route, ClauseId)? {
  claim @puzzle == old @puzzle
    and @draft == old @draft
    and @best == old @best
    and @bill == old @bill
  claim if result is some((route, clause)) {
    @goal == some(route)
      and is_best_goal(@puzzle, @draft, @best, route)
      and is_change(@draft[clause], route.draft[clause])
      and is_nearest(@puzzle, @draft, @best, route.changes, route.score)
      and @is_tip_counted
      and @tips == old @tips + Int(not old @is_tip_counted)
  } else {
    @remark == some(:nothing_better)
      and @tips == old @tips
      and @best is some(best)
      and best.score == @best_possible
      and every draft: Draft { not beats(@puzzle, draft, @best) }
  }

  if @goal is none and @score_to_reach() <= @best_possible {
    @goal = search.best_route(@puzzle, @draft, @score_to_reach())
  }

  route = @goal else {
    @remark = :nothing_better
    return none
  }

  if not @is_tip_counted { @tips += 1 }
  @is_tip_counted = true
  clause = first_change(@draft, route.draft) else panic("the draft beats the best so far")
  (route, clause)
}

pub fn App.undo(edit self) {
  if @earlier_drafts.pop() is some(draft) { @put_on_table(draft) }
}

pub fn App.restore_best(edit self) {
  if @best is some(best) { @redraft(best.draft) }
}

fn App.place(edit self, placement: Placement) {
  claim @clause == old @clause and @tips == old @tips
  claim every id in 0..clause_count {
    @draft[id] == if id == @clause { placement } else { (old @draft)[id] }
  }

  claim if @draft != old @draft { @remark is none }

  var draft = copy @draft
  draft[@clause] = placement
  @redraft(draft)
}

fn App.redraft(edit self, draft: Draft) {
  claim @draft == draft and (draft == old @draft or @remark is none)

  if draft == @draft { return }

  @has_drafted = true
  @earlier_drafts.push(@draft)
  @put_on_table(draft)
}

// Every change of the draft ends here.
fn App.put_on_table(edit self, draft: Draft) {
  proved require @has_drafted

  outcome = hold_votes(@puzzle.session, draft)
  if is_win(outcome, @puzzle.target) and outcome.score >= @score_to_reach() {
    @best = Win { draft, score: outcome.score }
  }

  @draft = draft
  @goal = none
  @remark = none
  @is_tip_counted = false
}

// The lowest score with which a win would beat the best so far.
fn App.score_to_reach(self) -> Int {
  if @best is some(best) { best.score + 1 } else { 0 }
}

// The player's work in any session, whether it's the one in play, one that was left or neither.
spec fn App.work_in(self, number: u32) -> Work {
  if number != @number { return @set_aside.get(number) else no_work() }
  Work {
    draft: @draft,
    best: @best,
    has_clue: @has_clue,
    tips: @tips,
    is_tip_counted: @is_tip_counted,
  }
}

spec fn no_work() -> Work {
  Work {
    draft: blank_draft,
    best: none,
    has_clue: [false; clause_count],
    tips: 0,
    is_tip_counted: false,
  }
}

spec fn App.has_same_work(self, other: App) -> Bool {
  every number: u32 { @work_in(number) == other.work_in(number) }
}

spec fn App.is_just_opened(self) -> Bool {
  @screen is :drafting
    and @clause == 0
    and @bill == 0
    and @remark is none
    and @earlier_drafts.is_empty()
}

spec fn has_true_best(puzzle: Puzzle, work: Work) -> Bool {
  not beats(puzzle, work.draft, work.best)
    and if work.best is some(best) {
      wins_with(puzzle, best.draft, 0)
        and best.score == hold_votes(puzzle.session, best.draft).score
    }
}

spec fn beats(puzzle: Puzzle, draft: Draft, best: Win?) -> Bool {
  wins_with(puzzle, draft, if best is some(win) { win.score + 1 } else { 0 })
}

// So many changes from mine beat the best with this score. No fewer would do, and as many score no
// more.
spec fn is_nearest(puzzle: Puzzle, mine: Draft, best: Win?, changes: Int, score: Int) -> Bool {
  any goal: Draft {
    beats(puzzle, goal, best)
      and change_count(mine, goal) == changes
      and hold_votes(puzzle.session, goal).score == score
  }
    and every rival: Draft {
      if beats(puzzle, rival, best) {
        change_count(mine, rival) > changes
          or (change_count(mine, rival) == changes
            and hold_votes(puzzle.session, rival).score <= score)
      }
    }
}
