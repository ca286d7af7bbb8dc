import ./helpers { east, island, north, walk_from }
import ./town { District, Town }
import ./helpers { bridges_between }

test "nobody is out of reach at first" {
  expect out_of_reach(walk_from(north, [])) == []
  expect lost_by_crossing(walk_from(north, []), :mam) == []
}

test "the last bridge into a district cuts off everyone else" {
  // Only Kasimir's bridge still touches the north bank.
  walk = walk_from(north, [:mam, :tomas])
  expect lost_by_crossing(walk, :kasimir) == []

  at_the_east = walk_from(island, [:mam, :tomas, :pia])
  expect at_the_east.here() == east
  expect lost_by_crossing(at_the_east, :kasimir) == [:osip, :adler, :runa]
  expect lost_by_crossing(at_the_east, :runa) == [:kasimir]
}

test "someone who's already out of reach isn't lost a second time" {
  walk = walk_from(island, [:mam, :tomas, :pia, :runa])
  expect out_of_reach(walk) == [:kasimir]
  expect lost_by_crossing(walk, :osip) == []
}

test "a bridge that can't be crossed loses nobody" {
  expect lost_by_crossing(walk_from(north, []), :runa) == []
}

// A different way to the same answer: flood the land over the bridges that are left.
fn cut_off_by_flooding(walk: Walk) -> List<Person> {
  var flooded = Set.of([walk.here()])
  for _ in Person.all {
    for person in walk.missed() {
      bridge = walk.town.bridge(person)
      if flooded.has(bridge.one_end) or flooded.has(bridge.other_end) {
        flooded.add(bridge.one_end)
        flooded.add(bridge.other_end)
      }
    }
  }

  walk.missed().filter(person => not flooded.has(walk.town.bridge(person).one_end))
}

test "the search agrees with a flood" (
  spans: [(District, u8); 7],
  start: District,
  turns: [u8; 7],
) {
  ends: List<(District, District)> =
    spans.map(((from, gap)) => (from, (from + 1 + Int(gap) % 4) % 5))
  var walk = Walk(Town.of(bridges_between(ends)) else return, start)
  for turn in turns {
    before = cut_off_by_flooding(walk)
    expect out_of_reach(walk) == before
    choices = walk.choices()
    if choices.is_empty() { return }
    next = choices[Int(turn) % choices.size]
    lost = lost_by_crossing(walk, next)
    walk = walk.across(next) else panic("a choice can be crossed")
    expect lost == cut_off_by_flooding(walk).filter(person => not before.has(person))
  }
}
