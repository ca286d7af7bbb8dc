// An island 228 wide and 128 high in the middle, with a bank on each side of it.
const cross = Land {
  seeds: [
    Point { x: 500.0, y: 400.0 },
    Point { x: 500.0, y: 200.0 },
    Point { x: 800.0, y: 400.0 },
    Point { x: 500.0, y: 600.0 },
    Point { x: 200.0, y: 400.0 },
  ],
}

test "the river lies halfway between two seeds" {
  expect cross.is_inland(Point { x: 500.0, y: 337.0 }, 0, 0.0)
  expect not cross.is_inland(Point { x: 500.0, y: 335.0 }, 0, 0.0)
  expect not cross.is_inland(Point { x: 500.0, y: 265.0 }, 1, 0.0)
  expect cross.is_inland(Point { x: 500.0, y: 263.0 }, 1, 0.0)
}

test "a shore reaches the water and no further" {
  shore = cross.shore(0)
  expect shore.all(point => cross.is_inland(point, 0, -0.001))
  expect shore.map(point => point.y.round()).min() == 336.0
  expect shore.map(point => point.y.round()).max() == 464.0
}

test "a cramped district has no square" {
  expect cross.square(0) is none
  expect cross.square(1)?.x.round() == 500.0
}

test "a site has a foot on each of its banks" (seed: Int) {
  var rng = random.new(seed)
  land = Land.random(edit rng)
  for site in land.sites() {
    expect land.is_inland(site.one_foot, site.one_end, 10.0)
    expect land.is_inland(site.other_foot, site.other_end, 10.0)
  }
}
