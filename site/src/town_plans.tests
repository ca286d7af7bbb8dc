import ./atlas { most_to_put_right }
import ./endings { Ending, endings_from }
import ./map/chart { Chart, last_town }
import ./save/plans { read_plans }

fn setting_in(town: TownNumber, curable: [Person] = Person.all) -> Setting {
  Setting { town, start: Chart(town).layout.start, curable }
}

fn ending_without(missed: [Person]) -> Ending {
  endings_from(Chart(1736).layout.start).first_where(ending => ending.missed == missed)
    else panic("the town has that ending")
}

test "an addition is judged with the rest of the plan, less the ending that it replaces" {
  var plans = Plans {}
  here = setting_in(1736)
  expect plans.add(here, :put_right(:tomas)) and plans.add(here, :reach(ending_without([:tomas])))
  expect not plans.add(here, :put_right(:osip))
  expect not plans.add(here, :reach(ending_without([:osip, :pia])))
  expect plans.add(here, :reach(ending_without([:adler])))

  // A tab that has fallen behind may still show the first ending.
  plans.remove(here, :reach(ending_without([:tomas])))
  expect plans.open(here) == Plan { ending: ending_without([:adler]), people: [:tomas] }
  expect plans.open(setting_in(2)).is_empty()
}

test "someone whose cure isn't in the notebook can't be added, and is left out if they were" {
  var plans = Plans {}
  expect plans.add(setting_in(1736), :put_right(:tomas))
  expect plans.add(setting_in(1736), :put_right(:mam))
  forgetful = setting_in(1736, curable: [:mam])
  expect not plans.add(forgetful, :put_right(:runa))
  expect plans.open(forgetful) == Plan { people: [:mam] }
}

test "a saved plan that no evening could do is passed over" {
  plan = each(Plan { people: Person.all }, Plan { ending: Ending { missed: [:mam], district: 0 } })
  var plans = Plans {}
  plans.by_town[1736] = plan
  expect plans.open(setting_in(1736)).is_empty()
}

test "plans read back whole, and damage to one town's leaves another's" {
  var plans = Plans {}
  expect plans.add(setting_in(1736), :reach(ending_without([:tomas])))
  expect plans.add(setting_in(2), :put_right(:mam))
  text = json.encode(plans)
  expect read_plans(text) == plans
  expect read_plans(text.replace("tomas", "nobody"))?.by_town.keys() == [2]
  expect read_plans("[") is none
}

// The model lists every group, with those that have Mam first, then those that have Tomas, and so
// on.
fn groups_of(people: [Person]) -> List<List<Person>> {
  first = people.first() else return [[]]
  rest = groups_of(people[1..])
  rest.map(group => [first] + group) + rest
}

// It offers them as plans, the largest first, until one isn't refused.
fn first_allowed(setting: Setting, ending: Ending?) -> Plan? {
  groups_of(Person.all)
    .sorted_by(group => -group.size)
    .map(people => Plan { ending, people })
    .first_where(plan => setting.allows(plan))
}

test "the best group is the first that's allowed, whatever the ending and the notebook" {
  set_time_limit(120s)
  curable: List<Person> = each(Person.all, [:osip, :adler, :pia, :runa], [:runa, :mam], [])
  here = setting_in(each(1736, 2, 8, 91), curable: curable)
  for ending in [none] + endings_from(here.start).map(ending => some(ending)) {
    var plans = Plans {}
    plans.by_town[here.town] = Plan { ending }
    expect plans.choose_best(here) == first_allowed(here, ending)
    expect plans.open(here) == first_allowed(here, ending)
  }
}

test "with a full notebook and no ending, the best group is as large as the atlas says" {
  set_time_limit(10m)
  for town in 1..=last_town {
    here = setting_in(town)
    var plans = Plans {}
    expect plans.choose_best(here).people.size == most_to_put_right(here.start)
  }
}

// In town 8 Mam can only be put right alone, and she isn't one of the best five.
test "the best of those whose cures are known needn't be part of the best of all" {
  var plans = Plans {}
  expect plans.choose_best(setting_in(8)).people == [:tomas, :osip, :adler, :pia, :runa]
  expect plans.choose_best(setting_in(8, curable: [:mam, :tomas])).people == [:mam]
}

test "a saved ending that no evening could reach doesn't bind the best group" {
  var plans = Plans {}
  plans.by_town[1736] = Plan { ending: Ending { missed: [:mam], district: 0 } }
  expect plans.choose_best(setting_in(1736))
    == Plan { people: [:mam, :tomas, :adler, :kasimir, :runa] }
}
