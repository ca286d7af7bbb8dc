import ./helpers { east, island, north, south, walk_from }

test "a walk goes from bank to bank" {
  walk = walk_from(north, [:mam, :osip, :runa])
  expect walk.stops == [north, island, south, east]
  expect walk.choices() == [:pia, :kasimir]
  expect walk.missed() == [:tomas, :adler, :pia, :kasimir]
}

test "a bridge can't be crossed back, or from somewhere else" {
  walk = walk_from(north, [:mam])
  expect walk.across(:mam) is none
  expect walk.across(:runa) is none
  expect walk.across(:tomas)?.stops == [north, island, north]
}

test "a walk can run out of bridges early" {
  expect walk_from(island, [:mam, :kasimir, :runa, :osip, :pia]).choices() == []
}
