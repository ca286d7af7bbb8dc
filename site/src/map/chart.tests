import ../endings { full_walks }

// Saved walks and shared links name a town by its number, so the generator must never drift.
test "a number always makes the same town" {
  chart = Chart(1736)
  expect chart.name == "Lindenwick"
  expect chart.layout.start.here() == 1
  expect chart.layout.start.town.bridges.map(bridge => (bridge.one_end, bridge.other_end))
    == [(3, 4), (0, 2), (0, 1), (0, 2), (1, 2), (0, 1), (0, 3)]
}

test "every number makes a town with six goodbyes in it, and never seven" {
  set_time_limit(10m)
  for number in 1..=last_town {
    walks = full_walks(Chart(number).layout.start)
    expect walks.map(walk => walk.met.size).max() == 6
    expect Person.all.all(person => walks.any(walk => walk.met.has(person)))
  }
}

test "each bridge stands between the districts that the rules say it joins" {
  layout = Chart(each(1..=100)).layout
  for person in Person.all {
    (bridge, site) = (layout.start.town.bridge(person), layout.sites[Int(person)])
    expect layout.land.is_inland(site.one_foot, bridge.one_end, 0.0)
    expect layout.land.is_inland(site.other_foot, bridge.other_end, 0.0)
  }
}

test "no two places in a town have the same name" {
  chart = Chart(each(1..=100))
  expect Set.of(chart.bridge_names).size == 7
  expect Set.of(chart.district_names).size == chart.layout.squares.size
}
