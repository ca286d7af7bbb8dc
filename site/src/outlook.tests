import ./helpers { evening_from, island }

fn standings(evening: Evening, considered: Person?) -> List<Standing> {
  Person.all.map(person => standing_of(person, evening, considered))
}

test "each person's standing, before, during and after a crossing" {
  var evening = evening_from(island, [(:mam, none), (:tomas, none), (:pia, none)])
  expect standings(evening, none) == [:met, :met, :waiting, :waiting, :met, :next, :next]
  expect standings(evening, :kasimir) == [:met, :met, :at_stake, :at_stake, :met, :next, :at_stake]
  evening.cross(:runa)
  expect standings(evening, :osip) == [:met, :met, :waiting, :waiting, :met, :out_of_reach, :beside]
}

test "once the walk is over, nobody is still waiting" {
  var evening = evening_from(island, [(:mam, none)])
  evening.stop()
  expect standings(evening, :tomas).count(standing => standing == :out_of_reach) == 6
}
