import ./helpers { east, island, north, walk_from }

test "every way of going on is found" {
  walks = full_walks(walk_from(north, [:mam, :tomas, :kasimir, :pia]))
  expect walks.map(walk => walk.met[4..].map(person => person.name).join(" ")) == [
    "osip adler",
    "osip runa",
    "adler osip",
    "adler runa",
  ]
}

test "walks that differ only in their order share an ending" {
  expect endings_from(walk_from(north, [:mam, :tomas, :kasimir, :pia])) == [
    Ending { missed: [:osip], district: east },
    Ending { missed: [:adler], district: east },
    Ending { missed: [:runa], district: island },
  ]
}
