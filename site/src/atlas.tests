import ./evening { Letter }
import ./helpers { evening_from, island, north, walk_from }
import ./map/chart { Chart, last_town }

fn silent_evening(route: [Person]) -> Evening {
  evening_from(north, route.map(person => (person, none)))
}

test "two routes to one ending share a plate, and a walk that's cut short has none" {
  one_way = silent_evening([:mam, :tomas, :kasimir, :pia, :osip, :adler])
  other_way = silent_evening([:tomas, :mam, :kasimir, :pia, :adler, :osip])
  var short = silent_evening([:mam])
  short.stop()
  all = plates(walk_from(north, []), [one_way, short, other_way])
  expect found(all) == 1
  expect all.filter(plate => not plate.evenings.is_empty()) == [
    Plate { ending: Ending { missed: [:runa], district: island }, evenings: [one_way, other_way] },
  ]
  expect is_cut_short(short) and not is_cut_short(one_way)
}

// Plays a route for real, and always offers what the other person needs.
fn best_evening(start: Walk, route: [Person]) -> Evening {
  var evening = Evening(start)
  for person in route {
    evening.cross(person)
    evening.bring_up(person.needs())
    evening.bring_up(none)
    evening.walk_on()
  }

  evening.stop()
  for to in Person.all { evening.rewrite(Letter { to, subject: :tidings }) }
  evening.post()
  evening
}

test "the most that can be put right is what the best play gets, even by stopping early" {
  start = Chart(each(1..=30)).layout.start
  var best = 0
  for walk in full_walks(start) {
    for length in 0..=walk.met.size {
      best = max(best, best_evening(start, walk.met[..length]).put_right().size)
    }
  }

  expect most_to_put_right(start) == best
}

// That no evening beats the figure is proved, so it's enough to find one that reaches it.
test "in every town, some evening puts right as many as the atlas says" {
  set_time_limit(10m)
  for number in 1..=last_town {
    start = Chart(number).layout.start
    most = most_to_put_right(start)
    expect full_walks(start).any(walk => best_evening(start, walk.met).put_right().size == most)
  }
}

test "every walk is either on exactly one plate or cut short" {
  start = Chart(each(1..=10)).layout.start
  for walk in full_walks(start) {
    whole = best_evening(start, walk.met)
    expect found(plates(start, [whole])) == 1 and not is_cut_short(whole)
    short = best_evening(start, walk.met[..walk.met.size - 1])
    expect found(plates(start, [short])) == 0 and is_cut_short(short)
  }
}
