import ./helpers { evening_from, north, play_all, south, walk_from }
import ./map/chart { Chart }

test "beginning again waits for the letters to be posted, and keeps the walk once" {
  var journal = Journal { tonight: evening_from(north, [(:mam, none)]) }
  expect journal.finished() == []
  journal.tonight.stop()
  journal.begin_again()
  expect journal.tonight.stage == :writing and journal.finished().size == 1
  journal.tonight.post()
  journal.begin_again()
  journal.begin_again()
  expect journal.finished().map(evening => evening.walk.met) == [[:mam]]
  expect journal.tonight.walk == walk_from(north, [])
}

test "a journal from another layout isn't opened" {
  var journals = Journals {}
  journals.by_town[7] = Journal { tonight: evening_from(north, [(:mam, none)]) }
  expect journals.open(7, walk_from(north, [])).tonight.walk.met == [:mam]
  expect journals.open(7, Chart(7).layout.start).tonight.walk == Chart(7).layout.start
}

test "a journal from another home isn't opened, so a walk always starts at home" {
  var journals = Journals()
  moves = [Move.cross(:mam), :bring_up(none), :walk_on, :stop, :post]
  play_all(edit journals, 7, walk_from(north, []), moves)
  home = walk_from(south, [])
  play_all(edit journals, 7, home, [:begin_again])
  expect journals.open(7, home).tonight.walk == home
}

test "what was said counts from every town, as soon as its walk is over" {
  var journals = Journals()
  start = walk_from(north, [])
  for (town, second) in [(1, Person.tomas), (2, :osip), (3, :pia)] {
    play_all(edit journals, town, start, [
      Move.cross(:mam),
      :bring_up(none),
      :walk_on,
      :cross(second),
      :bring_up(:cake),
      :walk_on,
    ])
  }

  play_all(edit journals, 1, start, [:stop, :post, :begin_again])
  play_all(edit journals, 2, start, [:stop])
  expect journals.things_said() == Set.of([(Person.tomas, Gift.cake), (:osip, :cake)])
}

test "a saved journal isn't read if a past evening is unfinished, or set out from elsewhere" {
  var posted = evening_from(north, [(:mam, none)])
  unfinished = copy posted
  posted.stop()
  posted.post()
  expect reads_as_journal(posted, walk_from(north, []))
  expect not reads_as_journal(unfinished, walk_from(north, []))
  expect not reads_as_journal(posted, walk_from(south, []))
  expect not reads_as_journal(posted, Chart(1736).layout.start)
}

fn reads_as_journal(past: Evening, tonight: Walk) -> Bool {
  saved = json.fill(`{"past": [?], "tonight": ?}`, past, Evening(tonight))
  json.try_decode<Journal>(saved) is not none
}

test "a saved evening that breaks a rule isn't read" {
  saved = json.encode(evening_from(north, [(:mam, none), (:tomas, :cake)]))
  expect json.try_decode<Evening>(saved) is not none
  expect json.try_decode<Evening>(saved.replace("tomas", "mam")) is none
  expect json.try_decode<Evening>(saved.replace("cake", "ticket")) is none
  expect json.try_decode<Evening>(saved.replace("choosing", "posted")) is none
}
