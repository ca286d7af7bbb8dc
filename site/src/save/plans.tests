import test_tabs { css }
import ../page_helpers { open_town }
import ../plan_helpers { add_to_plan, ending_without, plan_of, setting_in }
import ../storage_helpers { overwrite, reload_with, save_from_before_the_notebook, saved }

test "plans read back whole, and damage to one town's leaves another's" {
  var plans = Plans {}
  expect plans.add(setting_in(1736), :reach(ending_without([:tomas])))
  expect plans.add(setting_in(2), :put_right(:mam))
  text = json.encode(plans)
  expect read_plans(text) == plans
  expect read_plans(text.replace("tomas", "nobody"))?.by_town.keys() == [2]
  expect read_plans("[") is none
}

test "a damaged plan costs no walks, and a new one can be made" with test_tabs {
  tab = open_town(has_full_notebook: true)
  add_to_plan(tab, people: [:tomas], ending: "A letter to Tomas")
  text = saved(tab, :plans)
  damaged = each("[", text.replace("tomas", "nobody"), text.replace(`"district":4`, `"district":0`))
  reload_with(tab, :plans, damaged)
  expect plan_of(tab) == [] and tab.count(css(".toast")) == 0
  add_to_plan(tab, people: [:osip])
  expect plan_of(tab) == ["Your plan is still possible", "Put right: Osip"]
  expect saved(tab, :walks) == save_from_before_the_notebook()
}

test "a plan that outlives the walks doesn't give away a cure" with test_tabs {
  tab = open_town(has_full_notebook: true)
  add_to_plan(tab, people: [:tomas], ending: "A letter to Tomas")
  overwrite(tab, :walks, none)
  expect plan_of(tab) == ["Your plan is still possible", "Ending: A letter to Tomas"]
}
