import codec
import sha256
import ../endings { full_walks }

// Saved walks and shared links name a town by its number, so the generator must never drift.
test "a number always makes the same town" {
  chart = Chart(1736)
  expect chart.name == "Lindenwick"
  expect chart.layout.start.here() == 1
  expect chart.layout.start.town.bridges.map(bridge => (bridge.one_end, bridge.other_end))
    == [(3, 4), (0, 2), (0, 1), (0, 2), (1, 2), (0, 1), (0, 3)]
}

// What a saved walk depends on. A town in which this changes loses its atlas.
fn plan_of(chart: Chart) -> Text {
  start = chart.layout.start
  spans = start.town.bridges.map(bridge => "{bridge.one_end}-{bridge.other_end}")
  "{start.here()}: {spans.join(" ")}\n"
}

// What somebody would know the town by: its names, and where its land and bridges lie.
fn looks_of(chart: Chart) -> Text {
  layout = chart.layout
  places = layout.land.seeds + layout.squares + layout.sites.map(site => site.middle())
  spots = places.map(place => "{place.x.to_fixed(0)},{place.y.to_fixed(0)}")
  ([chart.name] + chart.district_names + chart.bridge_names + spots).join(";") + "\n"
}

fn fingerprint(lines: [Text]) -> Text { codec.hex(sha256.sha256(lines.join(""))[..6]) }

// These were taken from the towns as they were first published. If one no longer matches, mend the
// generator and leave the fingerprint alone.
const published = [
  (1, "4252245e8af3", "50e6b2bd79dd"),
  (1112, "52f6a5f63939", "5d49791d8991"),
  (2223, "593c5286c1c1", "0300e29b6033"),
  (3334, "c6006aff1f72", "d14ff7ebadd8"),
  (4445, "56ecd90c02e6", "30bfa72abdea"),
  (5556, "3b64a9c7a039", "b615751eb374"),
  (6667, "c6ebe89c609a", "621e4ed25974"),
  (7778, "06379f2eb7d8", "6e4823130e0f"),
  (8889, "28f9ff016946", "8a9a96702d38"),
]

test "every town is as it was first published" {
  set_time_limit(5m)
  (first, plans, looks) = published[each(0..published.size)]
  charts = List.filled_by(1111, i => Chart(first + i))
  expect fingerprint(charts.map(plan_of)) == plans
  expect fingerprint(charts.map(looks_of)) == looks
}

// The fingerprints leave out no town.
expect published.map(row => row.0) == List.filled_by(9, i => 1 + i * 1111) and last_town == 9 * 1111

test "every number makes a town with six goodbyes in it, and never seven" {
  set_time_limit(10m)
  for number in 1..=last_town {
    walks = full_walks(Chart(number).layout.start)
    expect walks.map(walk => walk.met.size).max() == 6
    expect Person.all.all(person => walks.any(walk => walk.met.has(person)))
  }
}

test "each bridge stands between the districts that the rules say it joins" {
  set_time_limit(5m)
  for number in 1..=last_town {
    layout = Chart(number).layout
    for person in Person.all {
      (bridge, site) = (layout.start.town.bridge(person), layout.sites[Int(person)])
      expect layout.land.is_inland(site.one_foot, bridge.one_end, 0.0)
      expect layout.land.is_inland(site.other_foot, bridge.other_end, 0.0)
    }
  }
}

test "no two places in a town have the same name" {
  set_time_limit(5m)
  for number in 1..=last_town {
    chart = Chart(number)
    expect Set.of(chart.bridge_names).size == 7
    expect Set.of(chart.district_names).size == chart.layout.squares.size
  }
}
