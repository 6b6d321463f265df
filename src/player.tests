// Plays the game as a person does, by pressing keys and reading the screen.
import extra/term_ui as ui
import extra/tui { Run }
import ./agenda { Draft }
import ./app { App }
import ./view

pub type Game { pub readonly app: App, terminal: ui.Session }

// Starts a session, and enters the draft by the ordinary keys. The cursor ends at the top left.
pub fn Game.new(number: u32, draft: Draft, size: (Int, Int) = (80, 24)) -> Game {
  var game = Game { app: App.new(number), terminal: ui.Session.new(size) }
  _ = game.press("")
  for placement in draft {
    digit = if placement.bill is some(bill) { bill + 1 } else { 0 }
    _ = game.press("{digit}{"+".repeat(Int(placement.funding))}j")
  }

  _ = game.press("kkkkkkkkhh")
  game
}

pub fn Game.press(edit self, keys: Str) -> Page {
  @terminal.send_keys(keys, uses_alt: false)
  @look()
}

// Presses one of the keys that the screen takes. Any number chooses one.
pub fn Game.press_any(edit self, choice: u8) -> Page {
  events = @terminal.active_events()
  @terminal.send_event(events[choice % events.size])
  @look()
}

fn Game.look(edit self) -> Page {
  edit app = @app
  frame = @terminal.render((edit provider) => with ui.View = edit provider { view.show(edit app) })
  whole = frame.text()
  Page {
    whole,
    lines: whole.lines().map(line => (line + " ".repeat(80)).char_list()),
    runs: frame.runs(),
  }
}

pub fn Game.resize(edit self, size: (Int, Int)) { @terminal.resize(size) }

pub fn Game.has_quit(self) -> Bool { @terminal.has_quit() }

// Where things are at 80 by 24. Every screen has the first two.
pub const title_row = 0
pub const bottom_row = 23

// The drafting screen.
const headings_row = 1
const first_clause_row = 2
const backing_row = 11
const opposing_row = 12
const reasons_heading_row = 14
const first_faction_row = 15
const ayes_row = 20
const status_row = 22

// The results, and the solution's screen.
pub const headline_row = 2
const best_scores_row = 3
pub const first_floor_row = 4
const counts_row = 9
const first_report_row = 11

// The help.
const first_rule_row = 3

pub type Page { pub whole: Text, pub runs: List<List<Run>>, lines: List<List<Char>> }

// Whether the screen has this text anywhere, if each run of spaces is read as one.
pub fn Page.shows(self, text: Str) -> Bool { @whole.words().list().join(" ").contains(text) }

pub fn Page.title_bar(self) -> Text { @text(title_row) }

// This keeps its spaces, since two of them come between one key and the next.
pub fn Page.bottom_line(self) -> Text { @runs[bottom_row].map(run => run.text).join("").trim() }

pub fn Page.clause_line(self, id: Int) -> Text { @text(first_clause_row + id) }

pub fn Page.fate(self, id: Int) -> Text { @text(first_clause_row + id, 72, 8) }

pub fn Page.has_cursor_at(self, id: Int, bill: Int) -> Bool {
  row = first_clause_row + id
  @text(row, 0, 2) == ">" and @under_bill(row, bill).starts_with("[")
}

pub fn Page.reasons_heading(self) -> Text { @beside_bills(reasons_heading_row) }

pub fn Page.faction_name(self, id: Int) -> Text { @text(first_faction_row + id, 0, 12) }

pub fn Page.ballot(self, id: Int, bill: Int) -> Text { @under_bill(first_faction_row + id, bill) }

pub fn Page.reasons(self, id: Int) -> Text { @beside_bills(first_faction_row + id) }

// The line under the factions, and its three parts.
pub fn Page.ayes_line(self) -> Text { @text(ayes_row) }

pub fn Page.ayes_needed(self) -> Text { @text(ayes_row, 0, 18) }

pub fn Page.ayes(self, bill: Int) -> Text { @under_bill(ayes_row, bill) }

pub fn Page.verdict(self) -> Text { @beside_bills(ayes_row) }

// The line above the keys, which is where the whip speaks.
pub fn Page.status_line(self) -> Text { @text(status_row) }

pub fn Page.headline(self) -> Text { @text(headline_row) }

pub fn Page.best_scores(self) -> Text { @text(best_scores_row) }

// The members as they voted on one bill, around its count.
pub fn Page.floor(self, bill: Int) -> Text {
  @block(first_floor_row, counts_row + 1, 1 + 26 * bill, 26)
}

// The three bills' counts, as in "51-48 62-37 70-29".
pub fn Page.counts(self) -> Text {
  @text(counts_row).words().filter(word => word.has('-')).join(" ")
}

// All that the results say under one bill's floor.
pub fn Page.report(self, bill: Int) -> Text {
  @block(first_report_row, bottom_row, 1 + 26 * bill, 26)
}

// The help's text, without the headings beside it.
pub fn Page.rules(self) -> Text { @block(first_rule_row, bottom_row, 11, 69) }

fn Page.under_bill(self, row: Int, bill: Int) -> Text { @text(row, 18 + 5 * bill, 5) }

fn Page.beside_bills(self, row: Int) -> Text { @text(row, 35, 45) }

// Reads a part of one row. Each run of spaces is read as one, and those at the ends are dropped.
fn Page.text(self, row: Int, column: Int = 0, width: Int = 80) -> Text {
  @lines[row][column..column + width].map(char => "{char}").join("").words().list().join(" ")
}

// Reads the same part of several rows, as one line.
fn Page.block(self, top: Int, end: Int, column: Int, width: Int) -> Text {
  List.filled_by(end - top, at => @text(top + at, column, width)).join(" ").trim()
}

fn Page.number(self, row: Int, column: Int, width: Int) -> Int {
  text = @text(row, column, width)
  if text == "·" { 0 } else { text.to_int() else panic("{text} isn't a number") }
}

// What the drafting screen tells the player about the session and the draft. None of it depends on
// how the votes go.
pub data Facts { promises: List<Promise>, blocs: List<Bloc>, budget: Int, target: Int }

pub data Promise {
  title: Text,
  needs: Text,  // The other clause's initial, or empty.
  bill: Int?,
  coins: Text,  // This is empty on the shelf.
  cost: Int,
  points: Int,
  feelings: List<Int?>,  // Each faction's, which is none for a veto.
}

pub data Bloc { name: Text, seats: Int, after_backing: Int, after_opposing: Int }

pub fn Page.facts(self) -> Facts {
  blocs = List.filled_by(5, id => Bloc {
    name: @text(headings_row, 42 + 6 * id, 6),
    seats: @number(first_faction_row + id, 12, 6),
    after_backing: @number(backing_row, 42 + 6 * id, 6),
    after_opposing: @number(opposing_row, 42 + 6 * id, 6),
  })

  Facts {
    promises: List.filled_by(9, id => @promise(first_clause_row + id)),
    blocs,
    budget: @limit_on("Spent"),
    target: @limit_on("Score"),
  }
}

fn Page.promise(self, row: Int) -> Promise {
  slots = List.filled_by(3, bill => "$".repeat(@under_bill(row, bill).count("$")))
  Promise {
    title: @text(row, 2, 10),
    needs: @text(row, 12, 6),
    bill: slots.find_where(slot => not slot.is_empty()),
    coins: slots.join(""),
    cost: @number(row, 33, 5),
    points: @number(row, 38, 4),
    feelings: List.filled_by(5, id => @feeling(row, 42 + 6 * id)),
  }
}

fn Page.feeling(self, row: Int, column: Int) -> Int? {
  if @text(row, column, 6) == "veto" { none } else { @number(row, column, 6) }
}

// Reads 40 from "Spent 6/40" in the title bar.
fn Page.limit_on(self, word: Str) -> Int {
  bar = @title_bar()
  words = bar.words().list()
  at = words.find(word) else panic("the title bar has no {word}")
  words[at + 1].cut('/').1?.to_int() else panic("{word} has no limit")
}

// Finds the row that a promise's Needs column points to.
pub fn Facts.needed_by(self, promise: Promise) -> Int? {
  if promise.needs.is_empty() { return none }
  @promises.find_where(other => other.title.starts_with(promise.needs))
    else panic("no clause begins with {promise.needs}")
}
