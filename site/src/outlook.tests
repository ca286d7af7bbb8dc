import ./helpers { island, walk_from }

test "each person's standing, before and after thinking of a crossing" {
  walk = walk_from(island, [:mam, :tomas, :pia])
  expect Person.all.map(person => standing_of(person, walk, none))
    == [:met, :met, :waiting, :waiting, :met, :next, :next]
  expect Person.all.map(person => standing_of(person, walk, :kasimir))
    == [:met, :met, :at_stake, :at_stake, :met, :next, :at_stake]
  expect standing_of(:kasimir, walk_from(island, [:mam, :tomas, :pia, :runa]), none)
    == :out_of_reach
}
