// The keys that the tests choose from when they play at random.
import random { Rng }

// Where a move leaves the player, if it's made on the drafting screen.
pub type Place = same_table | other_table | any_screen

// Each move has a key and a second key, which is the same if it has only one.
pub table Move | key: Str       | other_key: Str | ends_at: Place {
  up           | "k"            | "\x1b[A"       | :same_table
  down         | "j"            | "\x1b[B"       | :same_table
  left         | "h"            | "\x1b[D"       | :same_table
  right        | "l"            | "\x1b[C"       | :same_table
  first_bill   | "1"            | "1"            | :same_table
  second_bill  | "2"            | "2"            | :same_table
  third_bill   | "3"            | "3"            | :same_table
  shelve       | "0"            | "\x7f"         | :same_table
  toggle       | " "            | " "            | :same_table
  more         | "+"            | "="            | :same_table
  less         | "-"            | "_"            | :same_table
  undo         | "u"            | "u"            | :same_table
  best         | "b"            | "b"            | :same_table
  nudge        | "w"            | "w"            | :same_table
  follow       | "W"            | "W"            | :same_table
  clue         | "c"            | "c"            | :same_table
  solve        | "Sc"           | "\rSc"         | :same_table
  // These open another screen, press keys that do nothing there, and come back.
  read_help    | "?1cSubwWnp\r" | "?+j?"         | :same_table
  call_vote    | "\r1cubwW\r"   | "\r+j "        | :same_table
  look         | "S1SubwW?\r"   | "\rS+j "       | :same_table
  next         | "\rn"          | "Sn"           | :other_table
  previous     | "\rp"          | "Sp"           | :other_table
  // These only open a screen or close it, wherever they're pressed.
  solution     | "S"            | "S"            | :any_screen
  help         | "?"            | "?"            | :any_screen
  enter        | "\r"           | "\r"           | :any_screen
  escape       | "\x1b"         | "\x1b"         | :any_screen
}

pub type TableMove = Move where it.ends_at is :same_table

// None of these changes a draft, on any screen.
pub type Look = Move where it.ends_at is :any_screen or it is :nudge

// Draws evenly from the moves that end at those places.
pub fn draw_move(edit rng: Rng, places: [Place]) -> Move {
  choices = Move.all.filter(move => places.has(move.ends_at))
  choices[rng.below(choices.size)]
}
