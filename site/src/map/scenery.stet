// The houses, trees and boats. They're only there to be looked at.
import random { Rng }
import ./chart { Chart }
import ./land { height, width }
import ./point { Point }
import ./streets

pub type Shape = gable | stepped | cottage | tall | church | linden | poplar | boat

// `lights_at` is how far into the night, from 0 to 1, its windows light up.
pub data Prop { shape: Shape, at: Point, tone: Int, lights_at: F64, scale: F64 }

const spacing = 29.0
const overhang = 260.0

// They come in the order to paint them, from the back to the front.
pub fn props(chart: Chart) -> List<Prop> {
  var rng = random.stream(chart.number, 2), placed = List<Prop>()
  paving = streets.all_streets(chart).flat_map(street => street)
  for spot in jittered_grid(edit rng) {
    shape = shape_for(edit rng, chart, paving, spot) else continue
    placed.push(Prop {
      shape,
      at: streets.bend(chart, spot),
      tone: rng.below(4),
      lights_at: rng.float() * 1.6 - 0.5,
      scale: 0.85 + rng.float() * 0.3,
    })
  }

  placed.sorted_by(prop => prop.at.y.to_int_clamped(-1000, 2000))
}

fn jittered_grid(edit rng: Rng) -> List<Point> {
  columns = ((width + 2.0 * overhang) / spacing).to_int_clamped(0, 100)
  rows = ((height + 2.0 * overhang) / spacing).to_int_clamped(0, 100)
  List.filled_by(columns * rows, i => Point {
    x: (F64(i % columns) + rng.float() * 0.55) * spacing - overhang,
    y: (F64(i / columns) + rng.float() * 0.55) * spacing - overhang,
  })
}

// Houses crowd along the streets and thin out into woods.
fn shape_for(edit rng: Rng, chart: Chart, paving: [Point], spot: Point) -> Shape? {
  land = chart.layout.land
  roof = spot.minus(Point { x: 0.0, y: 10.0 })
  body = streets.bend(chart, roof)
  to_street = paving.map(point => point.distance_to(body)).min() else return none
  if not land.districts().any(district => land.is_inland(roof, district, -26.0)) {
    return if to_street > 70.0 and rng.chance(0.18) { :boat } else { none }
  }

  if not land.districts().any(district => land.is_inland(roof, district, 20.0)) { return none }
  if to_street < 23.0 or is_by_a_square(chart, roof) { return none }
  if rng.chance(1.25 - to_street / 150.0) {
    if rng.chance(0.025) { return :church }
    return rng.choice([Shape.gable, :gable, :stepped, :cottage, :cottage, :tall, :linden])
  }

  woodland = (spot.x / 110.0).sin() * (spot.y / 90.0).cos()
  if rng.chance(0.1 + 0.5 * woodland) { rng.choice([Shape.linden, :linden, :poplar]) } else { none }
}

// A square has its name written under it, so the gap is wider than it's tall.
fn is_by_a_square(chart: Chart, spot: Point) -> Bool {
  chart.layout.squares.any(square => {
    (spot.x - square.x).abs() < 52.0 and -30.0 < spot.y - square.y < 48.0
  })
}
