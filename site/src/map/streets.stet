// Where things go on the drawn map. The layout has straight rivers, so everything is bent alike.
import ../people { Person }
import ../town { District }
import ../walk { Walk }
import ./chart { Chart }
import ./land { Site }
import ./point { Point, path_through }

// This slides rows sideways and then columns up or down, which can't fold the map over itself. So
// whatever was on dry land still is.
pub fn bend(chart: Chart, point: Point) -> Point {
  phase = F64(chart.number)
  x = point.x + wave(point.y, phase)
  Point { x, y: point.y + wave(x, phase * 1.7) }
}

fn wave(along: F64, phase: F64) -> F64 {
  24.0 * (along / 95.0 + phase).sin() + 4.0 * (along / 37.0 + phase * 2.3).sin()
}

fn bend_all(chart: Chart, points: [Point]) -> List<Point> {
  points.map(point => bend(chart, point))
}

fn shore(chart: Chart, district: District) -> List<Point> {
  bend_all(chart, chart.layout.land.shore(district))
}

// All the land, as the `d` of one SVG path.
pub fn shores_path(chart: Chart) -> Text {
  chart.layout.land.districts().map(district => path_through(shore(chart, district)) + "Z").join("")
}

pub fn square(chart: Chart, district: District) -> Point {
  bend(chart, chart.layout.squares[district])
}

fn site_of(chart: Chart, person: Person) -> Site { chart.layout.sites[Int(person)] }

// The two ends of a bridge, which is straight however the river bends.
pub fn deck(chart: Chart, person: Person) -> (Point, Point) {
  site = site_of(chart, person)
  (bend(chart, site.one_foot), bend(chart, site.other_foot))
}

// The middle of their bridge.
pub fn waiting_place(chart: Chart, person: Person) -> Point {
  (one_foot, other_foot) = deck(chart, person)
  one_foot.toward(other_foot, 0.5)
}

// The way from a district's square to the middle of one of its bridges.
pub fn street(chart: Chart, district: District, person: Person) -> List<Point> {
  site = site_of(chart, person)
  foot = if district == site.one_end { site.one_foot } else { site.other_foot }
  start = chart.layout.squares[district]

  // The street curves toward this point, so that it meets the bridge head on.
  approach = foot.plus(site.middle().heading_to(foot).times(48.0))
  curve = List.filled_by(21, i => {
    share = F64(i) / 20.0
    start.toward(approach, share).toward(approach.toward(foot, share), share)
  })

  bend_all(chart, curve) + [waiting_place(chart, person)]
}

pub fn all_streets(chart: Chart) -> List<List<Point>> {
  Person.all.flat_map(person => {
    site = site_of(chart, person)
    [street(chart, site.one_end, person), street(chart, site.other_end, person)]
  })
}

// From one square over a bridge to the square on its far side.
pub fn crossing(chart: Chart, from: District, person: Person) -> List<Point> {
  to = chart.layout.start.town.bridge(person).far_end(from)
  street(chart, from, person) + street(chart, to, person).reversed()[1..]
}

// The line of a whole walk. It stops halfway over the last bridge if the walker is still on it.
pub fn route(chart: Chart, walk: Walk, is_on_bridge: Bool = false) -> List<Point> {
  var line: List<Point> = [square(chart, walk.stops[0])]
  for i, person in walk.met {
    leg = if is_on_bridge and i == walk.met.size - 1 {
      street(chart, walk.stops[i], person)
    } else {
      crossing(chart, walk.stops[i], person)
    }

    line.extend(leg[1..])
  }

  line
}
