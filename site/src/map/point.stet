// Points and lines on the map.

pub data Point { x: F64, y: F64 }

pub fn Point.plus(self, other: Point) -> Point { Point { x: @x + other.x, y: @y + other.y } }

pub fn Point.minus(self, other: Point) -> Point { Point { x: @x - other.x, y: @y - other.y } }

pub fn Point.times(self, factor: F64) -> Point { Point { x: @x * factor, y: @y * factor } }

pub fn Point.dot(self, other: Point) -> F64 { @x * other.x + @y * other.y }

pub fn Point.distance_to(self, other: Point) -> F64 {
  gap = other.minus(self)
  gap.dot(gap).sqrt()
}

// A step of length 1 in the direction of the other point.
pub fn Point.heading_to(self, other: Point) -> Point {
  other.minus(self).times(1.0 / @distance_to(other))
}

pub fn Point.quarter_turn(self) -> Point { Point { x: -@y, y: @x } }

// The point that's this share of the way to the other.
pub fn Point.toward(self, other: Point, share: F64) -> Point {
  @plus(other.minus(self).times(share))
}

pub fn average(points: [Point]) -> Point {
  var sum = Point { x: 0.0, y: 0.0 }
  for point in points { sum = sum.plus(point) }
  sum.times(1.0 / F64(points.size))
}

// Evenly spaced points, about `gap` apart, from one point up to but not including the other.
pub fn steps_between(from: Point, to: Point, gap: F64) -> List<Point> {
  count = (from.distance_to(to) / gap).round().to_int_clamped(1, 1000)
  List.filled_by(count, i => from.toward(to, F64(i) / F64(count)))
}

// The `d` of an SVG path through the points.
pub fn path_through(points: [Point]) -> Text {
  "M" + points.map(point => "{point.x.to_fixed(1)} {point.y.to_fixed(1)}").join("L")
}

pub fn length_of(line: [Point]) -> F64 {
  var length = 0.0
  for i in 1..line.size { length += line[i - 1].distance_to(line[i]) }
  length
}

// The start of a line, up to this distance along it.
pub fn first_stretch(line: [Point], distance: F64) -> List<Point> {
  var left = distance
  for i in 1..line.size {
    step = line[i - 1].distance_to(line[i])
    if step > left {
      return line[..i] + [line[i - 1].toward(line[i], left / step)]
    }

    left -= step
  }

  line
}
