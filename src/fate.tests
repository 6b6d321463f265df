import ./agenda { blank_draft }
import ./player { Game }
import ./samples { written }

test "a line explains the fate of the clause under the cursor" {
  (keys, line) = each(
    ("", "Apiaries (lean): in no bill yet."),
    ("1", "Apiaries (lean): its bill has no majority."),
    ("jjj3++", "Dentists (lavish): takes effect, costs 6 and scores 5."),
    ("jjjj2", "Eel Farms (lean): has no effect. An earlier bill must enact Foghorns."),
  )
  expect Game(7, blank_draft).press(keys).status_line() == line
}

test "overspending leaves a clause of the last bill unpaid" {
  expect Game(3, written("3 3 1++ 1 3+ 2++ 1++ 2 2")).press("jjjj").status_line()
    == "Elm Groves (fair): too little money is left by its turn."
}
