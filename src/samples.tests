// Small hand-made cases for the other tests.
import ./agenda { clause_count }
import ./chamber { Chamber }
import ./faction { Faction, Seats }

// They like every clause, and as long as they're never outvoted they have no mood.
fn easygoing(name: Str, seats: Seats) -> Faction {
  Faction { name, seats, temper: :bitter, stances: [:weighs(1); clause_count] }
}

// It has 100 seats, so that a vote can be tied.
pub fn easygoing_chamber() -> Chamber {
  [
    easygoing("Millers", 30),
    easygoing("Pilots", 25),
    easygoing("Weavers", 20),
    easygoing("Bards", 15),
    easygoing("Monks", 10),
  ]
}
