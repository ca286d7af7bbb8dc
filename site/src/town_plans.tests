import ./endings { Ending }
import ./plan_helpers { ending_without, setting_in }

test "an addition is judged with the rest of the plan, less the ending that it replaces" {
  var plans = Plans {}
  here = setting_in(1736)
  expect plans.add(here, :put_right(:tomas)) and plans.add(here, :reach(ending_without([:tomas])))
  expect not plans.add(here, :put_right(:osip))
  expect not plans.add(here, :reach(ending_without([:osip, :pia])))
  expect plans.add(here, :reach(ending_without([:adler])))

  // A tab that has fallen behind may still show the first ending.
  plans.remove(here, :reach(ending_without([:tomas])))
  expect plans.open(here) == Plan { ending: ending_without([:adler]), people: [:tomas] }
  expect plans.open(setting_in(2)).is_empty()
}

test "someone whose cure isn't in the notebook can't be added, and is left out if they were" {
  var plans = Plans {}
  expect plans.add(setting_in(1736), :put_right(:tomas))
  expect plans.add(setting_in(1736), :put_right(:mam))
  forgetful = setting_in(1736, curable: [:mam])
  expect not plans.add(forgetful, :put_right(:runa))
  expect plans.open(forgetful) == Plan { people: [:mam] }
}

test "a saved plan that no evening could do is passed over" {
  plan = each(Plan { people: Person.all }, Plan { ending: Ending { missed: [:mam], district: 0 } })
  var plans = Plans {}
  plans.by_town[1736] = plan
  expect plans.open(setting_in(1736)).is_empty()
}
