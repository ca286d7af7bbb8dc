import ./helpers { bridges_between, east, island, konigsberg }

expect bridges_at(konigsberg().bridges, island) == 5
expect bridges_at(konigsberg().bridges, east) == 3
expect odd_districts(konigsberg().bridges) == 4

test "a layout whose bridges could all be crossed isn't a town" {
  ends: List<(District, District)> = [(0, 1), (1, 2), (2, 3), (3, 0), (0, 1), (1, 2), (2, 3)]
  expect Town.of(bridges_between(ends)) is none
}

test "a town has exactly seven bridges" {
  expect Town.of(bridges_between([(0, 1), (0, 2), (0, 3)])) is none
}
