import test_tabs { BrowserTab, css, open_tab }
import ../page_helpers {
  add_to_plan, cross_to, open_with_full_notebook, remove_from_plan, save_from_before_the_notebook,
  say_goodbye, walk_past,
}

with test_tabs

const refusal = "No evening in this town can do all of that"

fn plan_of(tab: BrowserTab) -> List<Text> { tab.texts(css(".plan :is(p, li)")) }

test "only someone whose cure is in the notebook can be added" {
  tab = open_tab("/")
  tab.click("Notebook")
  expect tab.count(css(".replan")) == 0
  tab.click("Walk")
  say_goodbye(tab, "Osip")
  say_goodbye(tab, "Tomas", topic: "Show Father’s watch")
  expect plan_of(tab) == []
  tab.click("Notebook")
  expect tab.attribute(css(".replan"), "aria-label") == "Add to plan: Tomas"
}

test "what no evening could do is refused, and another ending replaces the first" {
  tab = open_with_full_notebook()
  add_to_plan(tab, ["Tomas", "A letter to Tomas"])
  expect not tab.is_visible(refusal)
  add_to_plan(tab, [each("Osip", "Letters to Osip and Pia")])
  expect tab.is_visible(refusal)
  expect plan_of(tab)
    == ["Your plan is still possible", "Ending: A letter to Tomas", "Put right: Tomas"]
  tab.click("Atlas")
  expect tab.texts(css(".leaf:has(.chosen) .unfound b")) == ["A letter to Tomas"]
  tab.click("Add to plan: A letter to Miss Adler")
  expect tab.texts(css(".leaf:has(.chosen) b")) == ["A letter to Miss Adler"]
  expect tab.count(css(".leaf:has(.chosen) .found")) == 1
  tab.click("Notebook")
  expect tab.texts(css(".entry:has(.chosen) h3 b")) == ["Tomas"]
  remove_from_plan(tab, "Tomas")
  expect plan_of(tab) == ["Your plan is still possible", "Ending: A letter to Miss Adler"]
  remove_from_plan(tab, "A letter to Miss Adler")
  expect plan_of(tab) == []
}

test "in town 91, Kasimir is refused even with an empty plan" {
  tab = open_with_full_notebook(town: 91)
  add_to_plan(tab, ["Kasimir"])
  expect tab.is_visible(refusal) and plan_of(tab) == []
}

test "a walk that was cut short can't be planned" {
  tab = open_tab("/")
  say_goodbye(tab, "Pia")
  tab.click("End the walk here")
  tab.click("Sit down and write")
  tab.click("Atlas")
  expect tab.count(css(".cut-short .plate")) == 1 and tab.count(css(".cut-short .replan")) == 0
  expect tab.count(css(".endings .replan")) == 10
}

test "a plan lasts through walking again, a reload and travel, and each town has its own" {
  tab = open_tab("/")
  add_to_plan(tab, ["Letters to Osip and Pia"])
  walk_past(tab, ["Kasimir", "Tomas", "Miss Adler", "Runa", "Mam"])
  tab.click("Post both letters")
  expect plan_of(tab) == ["You did all that you planned", "Ending: Letters to Osip and Pia"]
  tab.click("Walk it again")
  tab.reload()
  expect plan_of(tab) == ["Your plan is still possible", "Ending: Letters to Osip and Pia"]
  tab.visit("/?town=2")
  expect plan_of(tab) == []
  tab.click("Towns")
  tab.click(css(".visited b", text: "Lindenwick, no. 1736"))
  expect plan_of(tab) == ["Your plan is still possible", "Ending: Letters to Osip and Pia"]
}

test "two tabs plan and walk at once, and neither undoes the other" {
  (one, other) = (open_with_full_notebook(), open_tab("/"))
  add_to_plan(one, ["Tomas", "A letter to Tomas"])
  expect other.stored(:local, "seven-bridges") == save_from_before_the_notebook()
  cross_to(other, "Osip")
  walked = other.stored(:local, "seven-bridges")

  // The first tab is put back to before any of that, and isn't told what has happened since.
  planned = one.stored(:local, "seven-bridges-plans")
  one.store(:local, "seven-bridges", save_from_before_the_notebook())
  one.store(:local, "seven-bridges-plans", none)
  one.store(:local, "seven-bridges", walked, is_heard: false)
  one.store(:local, "seven-bridges-plans", planned, is_heard: false)
  expect plan_of(one) == []
  add_to_plan(one, ["Osip"])
  expect one.is_visible(refusal)
  remove_from_plan(one, "A letter to Tomas")
  expect one.stored(:local, "seven-bridges") == walked
  expect plan_of(other) == ["Your plan is still possible", "Put right: Tomas"]
  expect other.texts(css(".scene h2")) == ["Osip"]
}

test "a damaged plan costs no walks, and a new one can be made" {
  tab = open_with_full_notebook()
  add_to_plan(tab, ["Tomas", "A letter to Tomas"])
  text = tab.stored(:local, "seven-bridges-plans") else panic("the plan was saved")
  damaged = each("[", text.replace("tomas", "nobody"), text.replace(`"district":4`, `"district":0`))
  tab.store(:local, "seven-bridges-plans", damaged)
  tab.reload()
  expect plan_of(tab) == [] and tab.count(css(".toast")) == 0
  add_to_plan(tab, ["Osip"])
  expect plan_of(tab) == ["Your plan is still possible", "Put right: Osip"]
  expect tab.stored(:local, "seven-bridges") == save_from_before_the_notebook()
}

test "a plan that outlives the walks doesn't give away a cure" {
  tab = open_with_full_notebook()
  add_to_plan(tab, ["Tomas", "A letter to Tomas"])
  tab.store(:local, "seven-bridges", none)
  expect plan_of(tab) == ["Your plan is still possible", "Ending: A letter to Tomas"]
}
