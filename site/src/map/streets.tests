import ../endings { full_walks }
import ./chart as charts { last_town }
import ./land { is_in_view }
import ./point as points { steps_between }

data Edge { from: Point, to: Point, district: District }

// The edges of the drawn shores, filed under each band of the map that they reach into. A point
// then only has to be tried against a few, which makes it quick enough to try every town.
data Coast { bands: List<List<Edge>> }

fn band_of(point: Point) -> Size { (point.y / 8.0).floor().to_int_clamped(-1, 100) + 1 }

fn coast_of(chart: Chart) -> Coast {
  var bands = List.filled(102, List<Edge>())
  for district in chart.layout.land.districts() {
    outline = shore(chart, district)
    for i, from in outline {
      to = outline[(i + 1) % outline.size]
      for band in min(band_of(from), band_of(to))..=max(band_of(from), band_of(to)) {
        bands[band].push(Edge { from, to, district })
      }
    }
  }

  Coast { bands }
}

// The districts whose outlines a ray from the point crosses an odd number of times. This knows
// nothing of seeds or bends.
fn Coast.districts_at(self, point: Point) -> List<District> {
  var inside = List<District>()
  for edge in @bands[band_of(point)] {
    (from, to) = (edge.from, edge.to)
    if (from.y > point.y) == (to.y > point.y) { continue }
    if from.toward(to, (point.y - from.y) / (to.y - from.y)).x <= point.x { continue }
    if inside.find(edge.district) is some(at) {
      inside.remove(at)
    } else {
      inside.push(edge.district)
    }
  }

  inside
}

// The ground that a line passes over, in order. An empty list stands for water.
fn Coast.ground_under(self, line: [Point]) -> List<List<District>> {
  var ground = List<List<District>>()
  for point in line {
    here = @districts_at(point)
    if ground.last() != here { ground.push(here) }
  }

  ground
}

type Fault =
  | street_strays(Person)
  | street_out_of_view(Person)
  | bridge_joins_other_ground(Person)
  | waits_on_land(Person)
  | bridges_touch(Person, Person)
  | no_river_between(District, District)

// The ways in which the drawing would mislead somebody who planned a route by it.
fn faults_in(chart: Chart) -> List<Fault> {
  coast = coast_of(chart)
  var faults = List<Fault>()
  spans = Person.all.map(person => {
    (one_foot, other_foot) = deck(chart, person)
    steps_between(one_foot, other_foot, 8.0) + [other_foot]
  })

  for i, person in Person.all {
    bridge = chart.layout.start.town.bridge(person)
    for district in [bridge.one_end, bridge.other_end] {
      way = street(chart, district, person)
      if way[0] != square(chart, district)
          or coast.ground_under(way[..way.size - 1]) != [[district]] {
        faults.push(:street_strays(person))
      }

      if not way.all(point => is_in_view(point, 0.0)) { faults.push(:street_out_of_view(person)) }
    }

    if coast.ground_under(spans[i]) != [[bridge.one_end], [], [bridge.other_end]] {
      faults.push(:bridge_joins_other_ground(person))
    }

    if coast.districts_at(waiting_place(chart, person)) != [] {
      faults.push(:waits_on_land(person))
    }

    // A deck is drawn 30 wide.
    for j, other in Person.all[..i] {
      if spans[i].any(point => spans[j].any(near => near.distance_to(point) < 30.0)) {
        faults.push(:bridges_touch(other, person))
      }
    }
  }

  // Two shores that met would have to do so within one of the bands that are in view.
  for band in coast.bands[1..101] {
    for edge in band {
      for other in band {
        if edge.district < other.district and edge.from.distance_to(other.from) < 30.0 {
          faults.push(:no_river_between(edge.district, other.district))
        }
      }
    }
  }

  faults
}

test "in every town, the drawn rivers, streets and bridges agree with the rules" {
  set_time_limit(10m)
  part = each(0..8)
  for number in 1 + part..=last_town by 8 {
    expect (number, faults_in(Chart(number))) == (number, [])
  }
}

test "a drawing that misleads is found out" {
  chart = Chart(1736)
  (mam, tomas) = (0, 1)
  var swapped = copy chart
  swapped.layout.sites.swap(mam, tomas)
  expect faults_in(swapped).has(:bridge_joins_other_ground(:mam))

  var doubled = copy chart
  doubled.layout.sites[tomas] = chart.layout.sites[mam]
  expect faults_in(doubled).has(:bridges_touch(:mam, :tomas))

  var moved = copy chart
  moved.layout.squares.swap(3, 4)
  expect faults_in(moved).has(:street_strays(:mam))
}

// Reads the `d` of a path back into its closed outlines.
fn outlines_in(path: Str) -> List<List<Point>> {
  path.split('Z').list().filter(part => not part.is_empty()).map(part => {
    part[1..].split('L').list().map(pair => {
      (x, y) = pair.cut(' ')
      Point { x: number_in(x), y: number_in(y else "") }
    })
  })
}

fn number_in(text: Str) -> F64 { text.to_float() else panic("a path holds numbers") }

test "what's handed to the page is just the shores and streets that were checked" {
  chart = Chart(each(1..=20))
  outlines = outlines_in(shores_path(chart))
  expect outlines.size == chart.layout.squares.size
  for district in chart.layout.land.districts() {
    checked = shore(chart, district)
    expect outlines[district].size == checked.size
    for i, point in outlines[district] { expect point.distance_to(checked[i]) < 0.1 }
  }

  paved = all_streets(chart)
  expect paved.size == 14
  for person in Person.all {
    bridge = chart.layout.start.town.bridge(person)
    expect paved.has(street(chart, bridge.one_end, person))
    expect paved.has(street(chart, bridge.other_end, person))
  }
}

test "a route passes just the people who were met, in order, and ends where the walk does" {
  chart = Chart(each(1..=20))
  for walk in full_walks(chart.layout.start) {
    line = route(chart, walk)
    passed = line.filter_map(
      point => Person.all.first_where(person => waiting_place(chart, person) == point)
    )
    expect passed == walk.met
    expect line.last() == square(chart, walk.here())
    expect route(chart, walk, is_on_bridge: true).last()
      == waiting_place(chart, walk.met[walk.met.size - 1])
  }
}
