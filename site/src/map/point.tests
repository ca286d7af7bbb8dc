const corner = [Point { x: 0.0, y: 0.0 }, Point { x: 3.0, y: 4.0 }, Point { x: 3.0, y: 14.0 }]

expect length_of(corner) == 15.0
expect path_through(first_stretch(corner, 10.0)) == "M0.0 0.0L3.0 4.0L3.0 9.0"
expect first_stretch(corner, 0.0).last() == corner[0]
expect first_stretch(corner, 99.0) == corner
