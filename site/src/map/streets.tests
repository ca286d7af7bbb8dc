import ../endings { full_walks }

// Counts how often a ray from the point crosses the outline, knowing nothing of seeds or bends.
fn is_inside(outline: [Point], point: Point) -> Bool {
  var crossings = 0
  for i, from in outline {
    to = outline[(i + 1) % outline.size]
    if (from.y > point.y) == (to.y > point.y) { continue }
    if from.toward(to, (point.y - from.y) / (to.y - from.y)).x > point.x { crossings += 1 }
  }

  crossings % 2 == 1
}

test "as drawn, a street keeps to its own district until it's over the water" {
  chart = Chart(each(1..=150))
  shores = chart.layout.land.districts().map(district => shore(chart, district))
  for person in Person.all {
    bridge = chart.layout.start.town.bridge(person)
    for district in [bridge.one_end, bridge.other_end] {
      way = street(chart, district, person)
      expect way[0] == square(chart, district)
      expect way[..way.size - 1].all(point => is_inside(shores[district], point))
    }

    expect not shores.any(outline => is_inside(outline, waiting_place(chart, person)))
  }
}

test "a route passes just the people who were met, in order, and ends where the walk does" {
  chart = Chart(each(1..=20))
  for walk in full_walks(chart.layout.start) {
    line = route(chart, walk)
    passed = line.filter_map(
      point => Person.all.first_where(person => waiting_place(chart, person) == point)
    )
    expect passed == walk.met
    expect line.last() == square(chart, walk.here())
    expect route(chart, walk, is_on_bridge: true).last()
      == waiting_place(chart, walk.met[walk.met.size - 1])
  }
}
