// The lie of the land. Each district has a seed, and a river runs wherever two seeds are equally
// near. That makes every district convex, so a straight street between two of its points stays dry.
import math { tau }
import random { Rng }
import ../town { District }
import ./point { Point, average, steps_between }

// The part of the map that's always in view. The land runs on beyond it.
pub const width = 1000.0
pub const height = 800.0
pub const half_river = 36.0

const middle = Point { x: width / 2.0, y: height / 2.0 }

pub data Land { seeds: List<Point> }

// A place where a bridge could stand, with the spot where it would touch each bank.
pub data Site { one_end: District, other_end: District, one_foot: Point, other_foot: Point }

pub fn Site.middle(self) -> Point { @one_foot.toward(@other_foot, 0.5) }

// One island with three or four banks round it, or two islands with three.
pub fn Land.random(edit rng: Rng) -> Land {
  (islands, banks) = [(1, 3), (1, 4), (2, 3)][rng.below(3)]
  var seeds = if islands == 1 {
    ring(edit rng, 1, 30.0, 20.0)
  } else {
    ring(edit rng, 2, 140.0, 110.0)
  }

  reach = if (islands, banks) == (1, 3) { 330.0 } else { 390.0 }
  seeds.append(ring(edit rng, banks, reach * 1.15, reach * 0.9))
  Land { seeds }
}

fn ring(edit rng: Rng, count: Size, across: F64, down: F64) -> List<Point> {
  first = rng.float()
  List.filled_by(count, i => {
    angle = tau * (first + (F64(i) + rng.float() * 0.25) / F64(count))
    middle.plus(Point { x: across * angle.cos(), y: down * angle.sin() })
  })
}

pub fn is_in_view(point: Point, margin: F64) -> Bool {
  margin <= point.x <= width - margin and margin <= point.y <= height - margin
}

pub fn Land.districts(self) -> List<District> { List.filled_by(@seeds.size, i => i) }

// How far a point is on the district's side of its river with the neighbor, from the water's edge.
fn Land.setback(self, point: Point, district: District, neighbor: District) -> F64 {
  (own, other) = (@seeds[district], @seeds[neighbor])
  point.minus(own.toward(other, 0.5)).dot(other.heading_to(own)) - half_river
}

// Whether a point is in the district, and at least this far from any water.
pub fn Land.is_inland(self, point: Point, district: District, distance: F64) -> Bool {
  for neighbor in 0..@seeds.size {
    if neighbor != district and @setback(point, district, neighbor) < distance { return false }
  }

  true
}

// The middle of the district's visible ground, or none if there's too little of that to live on.
pub fn Land.square(self, district: District) -> Point? {
  var ground = List<Point>()
  for x in 0..=25 {
    for y in 0..=20 {
      point = Point { x: F64(x) * width / 25.0, y: F64(y) * height / 20.0 }
      if is_in_view(point, 60.0) and @is_inland(point, district, 40.0) { ground.push(point) }
    }
  }

  if ground.size < 12 { none } else { average(ground) }
}

pub fn Land.sites(self) -> List<Site> {
  var sites = List<Site>()
  for other_end in @districts() {
    for one_end in 0..other_end { sites.append(@sites_between(one_end, other_end)) }
  }

  sites
}

fn Land.sites_between(self, one_end: District, other_end: District) -> List<Site> {
  center = @seeds[one_end].toward(@seeds[other_end], 0.5)
  across = @seeds[one_end].heading_to(@seeds[other_end])
  upstream = across.quarter_turn().times(600.0)
  fits = steps_between(center.minus(upstream), center.plus(upstream), 20.0).filter(point => {
    // Looking a little way inland keeps a bridge off the corners, which get rounded away.
    is_in_view(point, 105.0)
      and @is_inland(point.minus(across.times(half_river + 36.0)), one_end, 35.0)
      and @is_inland(point.plus(across.times(half_river + 36.0)), other_end, 35.0)
  })

  span = across.times(half_river + 12.0)
  fits.map(point => {
    Site { one_end, other_end, one_foot: point.minus(span), other_foot: point.plus(span) }
  })
}

// The district's shore, as a closed line with its corners worn round.
pub fn Land.shore(self, district: District) -> List<Point> {
  var corners: List<Point> = [(-1.0, -1.0), (2.0, -1.0), (2.0, 2.0), (-1.0, 2.0)].map(
    ((x, y)) => Point { x: x * width, y: y * height }
  )
  for neighbor in @districts() {
    if neighbor != district { corners = @cut_by_river(corners, district, neighbor) }
  }

  var shore = List<Point>()
  for i, corner in corners {
    shore.append(steps_between(corner, corners[(i + 1) % corners.size], 12.0))
  }

  for _ in 0..12 { shore = worn(shore) }
  shore
}

// The part of a convex shape that's on the district's side of one river.
fn Land.cut_by_river(
  self,
  corners: [Point],
  district: District,
  neighbor: District,
) -> List<Point> {
  var kept = List<Point>()
  for i, corner in corners {
    next = corners[(i + 1) % corners.size]
    (here, there) = (@setback(corner, district, neighbor), @setback(next, district, neighbor))
    if here >= 0.0 { kept.push(corner) }
    if (here >= 0.0) != (there >= 0.0) { kept.push(corner.toward(next, here / (here - there))) }
  }

  kept
}

fn worn(shore: [Point]) -> List<Point> {
  size = shore.size
  List.filled_by(size, i => average([
    shore[(i + size - 1) % size],
    shore[i],
    shore[(i + 1) % size],
  ]))
}
