import ./chart as charts { last_town }

// One for each different way that the map can look, on a bridge or off it.
fn crowds_in(chart: Chart, is_on_bridge: Bool) -> List<Crowd> {
  var scenes = Map<(List<Person>, District, Person?), Walk>()
  var open: List<Walk> = [chart.layout.start]
  while open.pop() is some(walk) {
    open.append(walk.choices().filter_map(next => walk.across(next)))
    companion = if is_on_bridge { walk.met.last() } else { none }
    if is_on_bridge and companion is none { continue }
    scenes[(walk.missed(), walk.here(), companion)] = walk
  }

  scenes.map(((_, _, companion), walk) => Crowd { chart, walk, companion })
}

// The patches are roomier than what's drawn, and views/town_map.tests looks at the worst of these.
test "in every town, the pins leave the walker somewhere to be seen" {
  set_time_limit(10m)
  (part, is_on_bridge) = (each(0..4), each(false, true))
  for number in 1 + part..=last_town by 4 {
    for crowd in crowds_in(Chart(number), is_on_bridge) {
      for size in MapSize.all {
        spot = crowd.end_of_trail().plus(crowd.step_aside(size))
        hidden = walker_patch(size.scale, spot).share_under(crowd.pin_patches(size.scale))
        expect (number, hidden < (if size == :small { 0.5 } else { 0.1 })) == (number, true)
      }
    }
  }
}

// Whether a ray from the point crosses the district's drawn shore an odd number of times.
fn is_ashore(chart: Chart, district: District, point: Point) -> Bool {
  shore = chart.layout.land.shore(district).map(corner => streets.bend(chart, corner))
  var is_inside = false
  for i, from in shore {
    to = shore[(i + 1) % shore.size]
    if (from.y > point.y) == (to.y > point.y) { continue }
    if from.toward(to, (point.y - from.y) / (to.y - from.y)).x > point.x {
      is_inside = not is_inside
    }
  }

  is_inside
}

test "a walker who steps aside never sets foot in another district" {
  chart = Chart(each(2, 41, 742, 990, 1736, 2273, 2285, 5698))
  for crowd in crowds_in(chart, is_on_bridge: false) {
    here = crowd.walk.here()
    feet = streets.square(chart, here).plus(crowd.step_aside(:small)).plus(to_the_feet)
    ground = chart.layout.land.districts().filter(district => is_ashore(chart, district, feet))
    expect ground == [here] or (ground == [] and chart.number != 1736)
  }
}

test "the walker stays put when nothing is in the way" {
  chart = Chart(1736)
  at_home = Crowd { chart, walk: chart.layout.start, companion: none }
  expect at_home.step_aside(each(MapSize.all)) == Point { x: 0.0, y: 0.0 }
}

test "a name that's shown is inside the drawing, and clear of the other names" {
  set_time_limit(5m)
  for number in 1..=last_town {
    chart = Chart(number)
    labels = chart.layout.land.districts()
      .map(district => name_patch(chart, district, MapSize.medium.scale))
    for i, label in labels {
      expect label.left >= 0.0 and label.right <= width and label.bottom <= height
      expect label.share_under(labels[..i]) == 0.0
    }
  }
}
