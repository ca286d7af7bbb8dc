// Names for a town, its districts and its bridges.
import random { Rng }

const beginnings: List<Text> = [
  "Alder", "Brenn", "Elster", "Falken", "Halden", "Ister", "Linden", "Marien", "Oster", "Reval",
  "Sarn", "Tessen", "Vessel", "Wend",
]

const endings: List<Text> = ["bruck", "furt", "holm", "mund", "wick", "werder", "haven", "stad"]

const islands: List<Text> = [
  "Eel Island", "Candle Island", "Heron Island", "Bishop’s Isle", "Goose Island", "Lantern Isle",
]

const banks: List<Text> = [
  "Ropewalk", "Old Market", "Dyers’ Bank", "Chapel Hill", "Saltside", "Orchard End", "Millgate",
  "Tanners’ Quay", "Cold Harbor", "Linen Green", "Nightingale", "Coopers’ Yard",
]

const bridges: List<Text> = [
  "Honey", "Green", "High", "Smiths’", "Wooden", "Merchants’", "Penny", "Crooked", "Widows’",
  "Swan", "Salt", "Bell", "Laundry", "Sunday", "Herring", "Iron",
]

pub fn for_town(edit rng: Rng) -> Text {
  beginnings[rng.below(beginnings.size)] + endings[rng.below(endings.size)]
}

pub fn for_districts(edit rng: Rng, are_islands: [Bool]) -> List<Text> {
  island_names = rng.sample(islands, are_islands.size)
  bank_names = rng.sample(banks, are_islands.size)
  List.filled_by(are_islands.size, i => if are_islands[i] {
    island_names[i]
  } else {
    bank_names[i]
  })
}

pub fn for_bridges(edit rng: Rng) -> List<Text> {
  rng.sample(bridges, 7).map(name => "{name} Bridge")
}
