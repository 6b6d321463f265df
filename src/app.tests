import random { Rng }
import ./agenda { blank_draft }
import ./moves { Move, TableMove, draw_move }
import ./nearby { tidied }
import ./player { Game, Page }
import ./samples { written }
import ./work { Win }

// A plain model of the game in progress. The last of `drafts` is the one on the table.
data Model {
  drafts: List<Draft> = [blank_draft],
  clause: Int = 0,
  bill: Int = 0,
  clues: Set<Int> = Set(),
  // Each winning draft that has stood in the table, in order.
  wins: List<Win> = [],
  // The drafts are numbered as they come to the table, and these are the ones that had advice.
  draft_number: Int = 0,
  tips: Set<Int> = Set(),
  is_whip_speaking: Bool = false,
}

fn Model.draft(self) -> Draft { @drafts[@drafts.size - 1] }

fn Model.best(self) -> Win? {
  highest = try @wins.map(win => win.score).max()
  @wins.first_where(win => win.score == highest)
}

// A session opens with the cursor at the top left, no words from the whip and nothing to undo.
fn Model.arrive(edit self) {
  @drafts = [@draft()]
  (@clause, @bill) = (0, 0)
  @is_whip_speaking = false
}

fn Model.make(edit self, move: Move, puzzle: Puzzle) {
  draft = @draft()
  cursor = (@clause, @bill)
  goal = if move is :nudge | :follow {
    search.best_route(puzzle, draft, (@best()?.score else 0) + 1)
  } else {
    none
  }

  if goal is some(route) {
    _ = @tips.add(@draft_number)
    @clause = List
        .filled_by(9, id => id)
        .first_where(id => tidied(draft)[id] != tidied(route.draft)[id])
      else panic("the goal is the draft itself")
  }

  @redraft(move, puzzle, goal?.draft)
  if @draft() != draft { @draft_number += 1 }
  @is_whip_speaking = match move {
    :nudge => true
    :follow => goal?.changes != some(1)
    :solve | :read_help | :call_vote | :look => false
    else => @is_whip_speaking and @draft() == draft and (@clause, @bill) == cursor
  }
}

fn Model.redraft(edit self, move: Move, puzzle: Puzzle, goal: Draft?) {
  if move is :undo {
    if @drafts.size > 1 { _ = @drafts.pop() }
    return
  }

  var draft = @draft()
  edit row = draft[@clause]
  match move {
    :up => @clause = max(@clause - 1, 0)
    :down => @clause = min(@clause + 1, 8)
    :left => @bill = max(@bill - 1, 0)
    :right => @bill = min(@bill + 1, 2)
    :first_bill => row.bill = 0
    :second_bill => row.bill = 1
    :third_bill => row.bill = 2
    :shelve => row.bill = none
    :toggle => row.bill = if row.bill == some(BillId(@bill)) { none } else { BillId(@bill) }
    :more => row.funding = if row.funding is :lean { :fair } else { :lavish }
    :less => row.funding = if row.funding is :lavish { :fair } else { :lean }
    :best => if @best() is some(best) { draft = best.draft }
    :follow => if goal is some(aim) {
      row.bill = aim[@clause].bill
      if row.bill is some(bill) { (@bill, row.funding) = (bill, aim[@clause].funding) }
    }
    :clue => {
      row = puzzle.solution[@clause]
      _ = @clues.add(@clause)
    }
    :solve => draft = puzzle.solution
    :undo | :nudge | :read_help | :call_vote | :look => {}
    :next | :previous | :solution | :help | :enter | :escape => panic("the move leaves the table")
  }

  if move is :solve | :look {
    for id in 0..9 { _ = @clues.add(id) }
  }

  if move is :first_bill | :second_bill | :third_bill | :clue {
    @bill = draft[@clause].bill else panic("the clause went in no bill")
  }

  if draft != @draft() { @drafts.push(draft) }
  outcome = hold_votes(puzzle.session, draft)
  if is_win(outcome, puzzle.target) { @wins.push(Win { draft, score: outcome.score }) }
}

test "the keys agree with a plain model" (number: u32, moves: [(TableMove, Bool); 30]) {
  check_moves(number, moves)
}

// Generated moves favor a few of the keys, so these are drawn evenly.
test "and in forty games of forty moves" {
  var rng = random.new(1)
  for number in 0..40 { check_moves(u32(number), draw_moves(edit rng, 40)) }
}

// Each session has a model of its own. The walks cross the end of the numbers, and a page's edge.
test "and while wandering among sessions with n and p" {
  var number = each(u32(0), 2, 4096, 4294967295), rng = random.new(number)
  var game = Game(number, blank_draft), models = Map<u32, Model>()
  for _ in 0..60 {
    is_forward = rng.below(2) == 0
    page = game.press(if is_forward { "\rn" } else { "\rp" })
    number = u32((Int(number) + if is_forward { 1 } else { -1 }).floor_mod(4294967296))
    expect game.app.number == number

    puzzle = generator.deal(number)
    edit model = models.get_or_insert(number, Model {})
    model.arrive()
    model.check(game, page, puzzle)
    play_moves(edit game, edit model, puzzle, draw_moves(edit rng, rng.below(8)))
  }
}

fn draw_moves(edit rng: Rng, count: Size) -> List<(TableMove, Bool)> {
  List.filled_by(count, _ => (draw_move(edit rng, [:same_table]), rng.below(2) == 0))
}

fn check_moves(number: u32, moves: [(TableMove, Bool)]) {
  var game = Game(number, blank_draft), model = Model {}
  play_moves(edit game, edit model, generator.deal(number), moves)
}

fn play_moves(edit game: Game, edit model: Model, puzzle: Puzzle, moves: [(TableMove, Bool)]) {
  for (move, is_other_key) in moves {
    page = game.press(if is_other_key { move.other_key } else { move.key })
    model.make(move, puzzle)
    model.check(game, page, puzzle)
  }
}

fn Model.check(self, game: Game, page: Page, puzzle: Puzzle) {
  expect game.app.work.draft == @draft() and game.app.work.clue_count() == @clues.size
  expect game.app.work.best == @best() and game.app.work.tips == @tips.size
  expect page.status_line().starts_with("Whip: ") == @is_whip_speaking
  expect game.app.puzzle == puzzle and game.app.visit.screen == :drafting
  expect page.has_cursor_at(@clause, @bill)
}

test "undo takes back one change at a time, and skips keys that changed nothing" {
  (keys, draft) = each(("1+++1u", "1+"), ("1j2Scu", "1 2"), ("1uuu", "0"))
  var game = Game(7, blank_draft)
  _ = game.press(keys)
  expect game.app.work.draft == written(draft)
}

test "a clue is counted once for each clause, even if it's undone" {
  var game = Game(7, blank_draft)
  _ = game.press("ccjcuu")
  expect game.app.work.clue_count() == 2
}

test "a clue for every clause gives the same draft as a copy of the solution" {
  var game = Game(7, blank_draft)
  _ = game.press(each("cj".repeat(9), "Sc"))
  expect game.app.work.draft == game.app.puzzle.solution
}

test "b does nothing before any win" {
  var game = Game(2, written("1 2+ 0 1 1++ 2 2++ 3++ 1++"))
  before = game.app
  _ = game.press("b")
  expect game.app == before
}

test "b brings back the first draft to reach the best score, as one move" {
  var game = Game(2, blank_draft)
  _ = game.press("Scj-jjj+")
  mine = written("3 2+ 2 2 1++ 1+ 3+ 1 1++")
  expect game.app.work.draft == mine and game.app.outcome().score == 42
  expect game.press("b\r").headline()
    == "You win! 9 of 9 promises kept, for 42 points, with 9 clues."
  expect game.app.work.draft == game.app.puzzle.solution
  _ = game.press("\ru")
  expect game.app.work.draft == mine
}

test "a better win becomes the best, though it's undone and never voted on" {
  var game = Game(2, blank_draft)
  _ = game.press("Scj-jjj+jj2+uuuuub")
  expect game.app.work.draft == written("3 2+ 2 2 1++ 1+ 2++ 1 1++")
}

// This is here, and not in visits.tests, since it sets App's private fields.
test "an unplayed session opens just as a new game does, but for the work that quitting would lose" {
  (key, number) = each(("n", u32(8)), ("p", u32(6)))
  var game = Game(7, blank_draft)
  _ = game.press(each("1c", "Scjlw") + "\r" + key)
  expect App { ..game.app, set_aside: PagedMap.new(), has_drafted: false } == App.new(number)
}
