import ./map/chart { Chart }
import ./helpers { east, island, north, walk_from }
import ./town { Bridge, District, Town }
import ./helpers { bridges_between }

test "nobody is out of reach at first" {
  expect out_of_reach(walk_from(north, [])) == []
  expect lost_by_crossing(walk_from(north, []), :mam) == []
}

test "the last bridge into a district cuts off everyone else" {
  // Only Kasimir's bridge still touches the north bank.
  walk = walk_from(north, [:mam, :tomas])
  expect lost_by_crossing(walk, :kasimir) == []

  at_the_east = walk_from(island, [:mam, :tomas, :pia])
  expect at_the_east.here() == east
  expect lost_by_crossing(at_the_east, :kasimir) == [:osip, :adler, :runa]
  expect lost_by_crossing(at_the_east, :runa) == [:kasimir]
}

test "someone who's already out of reach isn't lost a second time" {
  walk = walk_from(island, [:mam, :tomas, :pia, :runa])
  expect out_of_reach(walk) == [:kasimir]
  expect lost_by_crossing(walk, :osip) == []
}

test "a bridge that can't be crossed loses nobody" {
  expect lost_by_crossing(walk_from(north, []), :runa) == []
}

// A different way to the same answer: flood the land over the bridges that are left.
fn cut_off_by_flooding(walk: Walk) -> List<Person> {
  var flooded = Set.of([walk.here()])
  for _ in Person.all {
    for person in walk.missed() {
      bridge = walk.town.bridge(person)
      if flooded.has(bridge.one_end) or flooded.has(bridge.other_end) {
        flooded.add(bridge.one_end)
        flooded.add(bridge.other_end)
      }
    }
  }

  walk.missed().filter(person => not flooded.has(walk.town.bridge(person).one_end))
}

test "the search agrees with a flood" (
  spans: [(District, u8); 7],
  start: District,
  turns: [u8; 7],
) {
  ends: List<(District, District)> =
    spans.map(((from, gap)) => (from, (from + 1 + Int(gap) % 4) % 5))
  var walk = Walk(Town.of(bridges_between(ends)) else return, start)
  for turn in turns {
    before = cut_off_by_flooding(walk)
    expect out_of_reach(walk) == before
    choices = walk.choices()
    if choices.is_empty() { return }
    next = choices[Int(turn) % choices.size]
    lost = lost_by_crossing(walk, next)
    walk = walk.across(next) else panic("a choice can be crossed")
    expect lost == cut_off_by_flooding(walk).filter(person => not before.has(person))
  }
}

test "a crossing's room counts its own goodbye, and those already said" {
  at_the_east = walk_from(island, [:mam, :tomas, :pia])
  expect room_left_by(at_the_east, :kasimir) == 4 and room_left_by(at_the_east, :runa) == 6
  expect more_room_elsewhere(at_the_east, :kasimir) == 6
  expect more_room_elsewhere(at_the_east, :runa) is none
}

// Every walk in the town that still has a bridge to take.
fn crossroads_from(walk: Walk) -> List<Walk> {
  if walk.choices().is_empty() { return [] }
  [walk] + walk.choices().filter_map(next => walk.across(next)).flat_map(crossroads_from)
}

// A different way to the same answer, which knows nothing of walks: take each bridge away in turn.
fn most_crossings(bridges: [Bridge], from: District) -> Int {
  var most = 0
  for i, bridge in bridges {
    if not bridge.touches(from) { continue }
    most = max(most, 1 + most_crossings(bridges[..i] + bridges[i + 1..], bridge.far_end(from)))
  }

  most
}

test "the room at every crossroads agrees with a plain count of bridges" {
  for walk in crossroads_from(Chart(each(1..=30)).layout.start) {
    rooms = walk.choices().map(next => {
      left = walk.missed().filter(other => other != next).map(other => walk.town.bridge(other))
      walk.met.size + 1 + most_crossings(left, walk.town.bridge(next).far_end(walk.here()))
    })

    for i, next in walk.choices() {
      expect room_left_by(walk, next) == rooms[i]
      expect (more_room_elsewhere(walk, next) else 0)
        == (rooms.filter(room => room > rooms[i]).max() else 0)
    }
  }
}
