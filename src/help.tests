// Checks that the rules on the help screen account for what the chamber does.
import ./agenda { blank_draft }
import ./player { Game }

// Returns the help's text, without the headings beside it.
fn rules() -> Text {
  var game = Game(3, blank_draft)
  game.press("?").block(4, 23, 1 + heading_width, 69)
}

test "the help says why an empty bill falls, though a majority is in the mood for it" {
  var game = Game(2, blank_draft)
  page = game.press("jjj1j1++jjjj1++l")

  // The Lamps backed Bill I and the Bells opposed it, so both columns add up to more than 0.
  [lamps, bells, ..] = page.facts().blocs else panic("the chamber is empty")
  expect page.text(15, 0, 23) == "Lamps 29 ✓+1" and lamps.after_backing == 1
  expect page.text(16, 0, 23) == "Bells 24 ✗-2" and bells.after_opposing == 2
  expect page.text(20) == "Ayes (need 50) ✓66 ✗ 0 ✗ 0 Bill II is empty"
  expect rules().contains("Nobody votes for a bill with no clauses.")
}
