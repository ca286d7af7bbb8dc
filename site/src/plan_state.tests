import test_tabs { css, open_tab }
import ./page_helpers { cross_to, end_walk_early, open_town, say_goodbye, walk_past }
import ./plan_helpers { add_to_plan, plan_of, remove_from_plan }
import ./storage_helpers { fall_behind, save_from_before_the_notebook, saved }

with test_tabs

const refusal = "No evening in this town can do all of that"

test "only someone whose cure is in the notebook can be added" {
  tab = open_tab("/")
  tab.click("Notebook")
  expect tab.count(css(".replan")) == 0
  tab.click("Walk")
  say_goodbye(tab, :osip)
  say_goodbye(tab, :tomas, topic: "Show Father’s watch")
  expect plan_of(tab) == []
  tab.click("Notebook")
  expect tab.attribute(css(".replan"), "aria-label") == "Add to plan: Tomas"
}

test "what no evening could do is refused, and another ending replaces the first" {
  tab = open_town(has_full_notebook: true)
  add_to_plan(tab, people: [:tomas], ending: "A letter to Tomas")
  expect not tab.is_visible(refusal)
  if each(true, false) {
    add_to_plan(tab, people: [:osip])
  } else {
    add_to_plan(tab, ending: "Letters to Osip and Pia")
  }

  expect tab.is_visible(refusal)
  expect plan_of(tab)
    == ["Your plan is still possible", "Ending: A letter to Tomas", "Put right: Tomas"]
  tab.click("Atlas")
  expect tab.texts(css(".leaf:has(.chosen) .unfound b")) == ["A letter to Tomas"]
  tab.click("Add to plan: A letter to Miss Adler")
  expect tab.texts(css(".leaf:has(.chosen) b")) == ["A letter to Miss Adler"]
  expect tab.count(css(".leaf:has(.chosen) .found")) == 1
  tab.click("Notebook")
  expect tab.texts(css(".entry:has(.chosen) h3 b")) == ["Tomas"]
  remove_from_plan(tab, people: [:tomas])
  expect plan_of(tab) == ["Your plan is still possible", "Ending: A letter to Miss Adler"]
  remove_from_plan(tab, ending: "A letter to Miss Adler")
  expect plan_of(tab) == []
}

test "in town 91, Kasimir is refused even with an empty plan" {
  tab = open_town(town: 91, has_full_notebook: true)
  add_to_plan(tab, people: [:kasimir])
  expect tab.is_visible(refusal) and plan_of(tab) == []
}

test "a walk that was cut short can't be planned" {
  tab = open_tab("/")
  say_goodbye(tab, :pia)
  end_walk_early(tab)
  tab.click("Atlas")
  expect tab.count(css(".cut-short .plate")) == 1 and tab.count(css(".cut-short .replan")) == 0
  expect tab.count(css(".endings .replan")) == 10
}

test "a plan lasts through walking again, a reload and travel, and each town has its own" {
  tab = open_tab("/")
  add_to_plan(tab, ending: "Letters to Osip and Pia")
  walk_past(tab, [:kasimir, :tomas, :adler, :runa, :mam])
  tab.click("Post both letters")
  expect plan_of(tab) == ["You did all that you planned", "Ending: Letters to Osip and Pia"]
  tab.click("Walk it again")
  tab.reload()
  expect plan_of(tab) == ["Your plan is still possible", "Ending: Letters to Osip and Pia"]
  tab.visit("/?town=2")
  expect plan_of(tab) == []
  tab.click("Towns")
  tab.click(css(".visited b", text: "Lindenwick, no. 1736"))
  expect plan_of(tab) == ["Your plan is still possible", "Ending: Letters to Osip and Pia"]
}

test "two tabs plan and walk at once, and neither undoes the other" {
  (one, other) = (open_town(has_full_notebook: true), open_tab("/"))
  add_to_plan(one, people: [:tomas], ending: "A letter to Tomas")
  expect saved(other, :walks) == save_from_before_the_notebook()
  cross_to(other, :osip)
  walked = saved(other, :walks)

  // The first tab is put back to before any of that, and isn't told what has happened since.
  fall_behind(one, save_from_before_the_notebook())
  expect plan_of(one) == []
  add_to_plan(one, people: [:osip])
  expect one.is_visible(refusal)
  remove_from_plan(one, ending: "A letter to Tomas")
  expect saved(one, :walks) == walked
  expect plan_of(other) == ["Your plan is still possible", "Put right: Tomas"]
  expect other.texts(css(".scene h2")) == ["Osip"]
}
