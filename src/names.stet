// The words that sessions are made from.
import ./agenda { clause_count }

// A session takes one title from each row, so a clause can be known by its first letter.
pub const clause_titles: [[Str; 4]; clause_count] = [
  ["Airships", "Almshouses", "Apiaries", "Aqueducts"],
  ["Bakeries", "Bandstands", "Bathhouses", "Bridges"],
  ["Canals", "Carnivals", "Clinics", "Colleges"],
  ["Dentists", "Dikes", "Dockyards", "Dovecotes"],
  ["Eel Farms", "Elm Groves", "Embassies", "Explorers"],
  ["Ferries", "Fireworks", "Foghorns", "Fountains"],
  ["Gardens", "Gaslights", "Goat Paths", "Granaries"],
  ["Harbors", "Hedgerows", "Holidays", "Hospitals"],
  ["Icehouses", "Inns", "Ironworks", "Irrigation"],
]

// Factions are named for their badges.
pub const faction_names: List<Text> = [
  "Bells", "Boots", "Foxes", "Hats", "Keys", "Lamps", "Owls", "Plows", "Roses", "Sails", "Toads",
  "Wigs",
]
