import ./chart as charts { last_town }

// One walk for each different way that the map can look, on a bridge or off it.
fn scenes_from(start: Walk, is_on_bridge: Bool) -> List<Walk> {
  var scenes = Map<(List<Person>, District, Person?), Walk>(), open: List<Walk> = [start]
  while open.pop() is some(walk) {
    open.append(walk.choices().filter_map(next => walk.across(next)))
    companion = if is_on_bridge { walk.met.last() } else { none }
    if is_on_bridge and companion is none { continue }
    scenes[(walk.missed(), walk.here(), companion)] = walk
  }

  scenes.values()
}

// The patches are roomier than what's drawn, and views/trail.tests looks at the worst of these.
test "in every town, the pins leave the walker somewhere to be seen" {
  set_time_limit(10m)
  (part, is_on_bridge) = (each(0..4), each(false, true))
  for number in 1 + part..=last_town by 4 {
    chart = Chart(number)
    for walk in scenes_from(chart.layout.start, is_on_bridge) {
      for scale in walker_scales {
        spot =
          end_of_trail(chart, walk, is_on_bridge).plus(step_aside(chart, walk, is_on_bridge, scale))
        hidden =
          walker_patch(scale, spot).share_under(pin_patches(chart, walk, is_on_bridge, scale))
        expect (number, hidden < (if scale == :small { 0.5 } else { 0.1 })) == (number, true)
      }
    }
  }
}

// Whether a ray from the point crosses the district's drawn shore an odd number of times.
fn is_ashore(chart: Chart, district: District, point: Point) -> Bool {
  shore = chart.layout.land.shore(district).map(corner => streets.bend(chart, corner))
  var is_inside = false
  for i, from in shore {
    to = shore[(i + 1) % shore.size]
    if (from.y > point.y) == (to.y > point.y) { continue }
    if from.toward(to, (point.y - from.y) / (to.y - from.y)).x > point.x {
      is_inside = not is_inside
    }
  }

  is_inside
}

test "a walker who steps aside never sets foot in another district" {
  chart = Chart(each(2, 41, 742, 990, 1736, 2273, 2285, 5698))
  for walk in scenes_from(chart.layout.start, false) {
    square = streets.square(chart, walk.here())
    feet = square.plus(step_aside(chart, walk, false, :small)).plus(to_the_feet)
    ground = chart.layout.land.districts().filter(district => is_ashore(chart, district, feet))
    expect ground == [walk.here()] or (ground == [] and chart.number != 1736)
  }
}

test "the walker stays put when nothing is in the way" {
  chart = Chart(1736)
  expect step_aside(chart, chart.layout.start, false, each(walker_scales))
    == Point { x: 0.0, y: 0.0 }
}

test "a name that's shown is inside the drawing, and clear of the other names" {
  set_time_limit(5m)
  for number in 1..=last_town {
    chart = Chart(number)
    labels = chart.layout.land.districts().map(district => name_patch(chart, district, :medium))
    for i, label in labels {
      expect label.left >= 0.0 and label.right <= width and label.bottom <= height
      expect label.share_under(labels[..i]) == 0.0
    }
  }
}
