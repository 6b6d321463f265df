// The player's work in one session, which lasts from one visit to the next.
import ./agenda { Draft, blank_draft, clause_count }
import ./passage { hold_votes }
import ./puzzle { Puzzle, is_win }
import ./search { wins_with }

pub data Win { draft: Draft, score: Size }

// The clues and tips go with the draft, or leaving and coming back would pass the clerk's work off
// as the player's. The defaults are a session that hasn't been played.
pub data Work {
  draft: Draft = blank_draft,
  // The first draft to win with the highest score so far. Undoing doesn't lower it.
  best: Win? = none,
  // The clauses whose place in the solution the player has seen. Undoing doesn't unsee them.
  has_clue: [Bool; clause_count] = [false; clause_count],
  // How often the whip has advised. Asking again is free until the draft changes.
  tips: Size = 0,
  is_tip_counted: Bool = false,
}

pub fn Work.set_draft(edit self, puzzle: Puzzle, draft: Draft) {
  outcome = hold_votes(puzzle.session, draft)
  if is_win(outcome, puzzle.target) and outcome.score >= @score_to_reach() {
    @best = Win { draft, score: outcome.score }
  }

  @draft = draft
  @is_tip_counted = false
}

// The lowest score with which a win would beat the best so far.
pub fn Work.score_to_reach(self) -> Int {
  if @best is some(best) { best.score + 1 } else { 0 }
}

pub fn Work.clue_count(self) -> Size {
  claim result == range_list(0, clause_count).count(id => @has_clue[id])

  @has_clue.count(has_clue => has_clue)
}

pub fn Work.count_tip(edit self) {
  if not @is_tip_counted { @tips += 1 }
  @is_tip_counted = true
}

// The best so far is a real win, and the draft in the table doesn't beat it.
pub spec fn Work.has_true_best(self, puzzle: Puzzle) -> Bool {
  not beats(puzzle, @draft, @best)
    and if @best is some(best) {
      wins_with(puzzle, best.draft, 0)
        and best.score == hold_votes(puzzle.session, best.draft).score
    }
}

// The best so far only gives way to a draft that's in the table and beats it.
pub spec fn Work.keeps_or_beats_best(self, puzzle: Puzzle, before: Work) -> Bool {
  @best == before.best or (@best?.draft == some(@draft) and beats(puzzle, @draft, before.best))
}

// No clue or tip is forgotten, and a tip is free only if one was counted on this very draft.
pub spec fn Work.keeps_clues_and_tips(self, before: Work) -> Bool {
  @tips >= before.tips
    and every id in 0..clause_count { @has_clue[id] or not before.has_clue[id] }
    and (not @is_tip_counted
      or (@draft == before.draft and (before.is_tip_counted or @tips > before.tips)))
}

pub spec fn Work.has_reached(self, score: Int) -> Bool {
  @best is some(best) and best.score == score
}

pub spec fn Work.has_nothing_to_lose(self) -> Bool { @draft == blank_draft and @best is none }

// Claims use this and not the defaults, so that a slip in those is caught.
pub spec fn no_work() -> Work {
  Work {
    draft: blank_draft,
    best: none,
    has_clue: [false; clause_count],
    tips: 0,
    is_tip_counted: false,
  }
}

pub spec fn beats(puzzle: Puzzle, draft: Draft, best: Win?) -> Bool {
  wins_with(puzzle, draft, if best is some(win) { win.score + 1 } else { 0 })
}
