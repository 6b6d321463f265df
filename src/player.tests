// Plays the game as a person does, by pressing keys and reading an 80 by 24 screen.
import extra/term_ui as ui
import extra/tui { Run }
import ./agenda { Draft }
import ./app { App }
import ./view

pub type Game { pub readonly app: App, session: ui.Session }

// Starts a session, and enters the draft by the ordinary keys. The cursor ends at the top left.
pub fn Game.new(number: u32, draft: Draft) -> Game {
  var game = Game { app: App.new(number), session: ui.Session.new((80, 24)) }
  _ = game.press("")
  for placement in draft {
    digit = if placement.bill is some(bill) { bill + 1 } else { 0 }
    _ = game.press("{digit}{"+".repeat(Int(placement.funding))}j")
  }

  _ = game.press("kkkkkkkkhh")
  game
}

pub fn Game.press(edit self, keys: Str) -> Page {
  @session.send_keys(keys, uses_alt: false)
  edit app = @app
  frame = @session.render((edit provider) => with ui.View = edit provider { view.show(edit app) })
  Page {
    lines: frame.text().lines().map(line => (line + " ".repeat(80)).char_list()),
    runs: frame.runs(),
  }
}

pub fn Game.resize(edit self, size: (Int, Int)) { @session.resize(size) }

pub fn Game.has_quit(self) -> Bool { @session.has_quit() }

pub type Page { lines: List<List<Char>>, pub runs: List<List<Run>> }

// Reads a part of one row. Each run of spaces is read as one, and those at the ends are dropped.
pub fn Page.text(self, row: Int, column: Int = 0, width: Int = 80) -> Text {
  @lines[row][column..column + width].map(char => "{char}").join("").words().list().join(" ")
}

// Reads the same part of several rows, as one line.
pub fn Page.block(self, top: Int, end: Int, column: Int, width: Int) -> Text {
  List.filled_by(end - top, at => @text(top + at, column, width)).join(" ").trim()
}

pub fn Page.number(self, row: Int, column: Int, width: Int) -> Int {
  text = @text(row, column, width)
  if text == "·" { 0 } else { text.to_int() else panic("{text} isn't a number") }
}

// What the drafting screen tells the player about the session and the draft. None of it depends on
// how the votes go.
pub data Facts { promises: List<Promise>, blocs: List<Bloc>, budget: Int, target: Int }

pub data Promise {
  title: Text,
  needs: Text,  // The other clause's initial, or empty.
  bill: Int?,
  coins: Text,  // This is empty on the shelf.
  cost: Int,
  points: Int,
  feelings: List<Int?>,  // Each faction's, which is none for a veto.
}

pub data Bloc { name: Text, seats: Int, after_backing: Int, after_opposing: Int }

pub fn Page.facts(self) -> Facts {
  blocs = List.filled_by(5, id => Bloc {
    name: @text(1, 42 + 6 * id, 6),
    seats: @number(15 + id, 12, 6),
    after_backing: @number(11, 42 + 6 * id, 6),
    after_opposing: @number(12, 42 + 6 * id, 6),
  })

  Facts {
    promises: List.filled_by(9, id => @promise(2 + id)),
    blocs,
    budget: @limit_on("Spent"),
    target: @limit_on("Score"),
  }
}

fn Page.promise(self, row: Int) -> Promise {
  slots = List.filled_by(3, bill => "$".repeat(@text(row, 18 + 5 * bill, 5).count("$")))
  Promise {
    title: @text(row, 2, 10),
    needs: @text(row, 12, 6),
    bill: slots.find_where(slot => not slot.is_empty()),
    coins: slots.join(""),
    cost: @number(row, 33, 5),
    points: @number(row, 38, 4),
    feelings: List.filled_by(5, id => @feeling(row, 42 + 6 * id)),
  }
}

fn Page.feeling(self, row: Int, column: Int) -> Int? {
  if @text(row, column, 6) == "veto" { none } else { @number(row, column, 6) }
}

// Reads 40 from "Spent 6/40" in the title bar.
fn Page.limit_on(self, word: Str) -> Int {
  bar = @text(0)
  words = bar.words().list()
  at = words.find(word) else panic("the title bar has no {word}")
  words[at + 1].cut('/').1?.to_int() else panic("{word} has no limit")
}

// Finds the row that a promise's Needs column points to.
pub fn Facts.needed_by(self, promise: Promise) -> Int? {
  if promise.needs.is_empty() { return none }
  @promises.find_where(other => other.title.starts_with(promise.needs))
    else panic("no clause begins with {promise.needs}")
}
