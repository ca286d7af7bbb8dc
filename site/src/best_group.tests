import test_tabs { BrowserTab, css, open_tab, wait }
import ./atlas { most_to_put_right }
import ./endings { Ending, endings_from }
import ./map/chart { last_town }
import ./page_helpers { cross_to, end_walk_early, open_town, post_and_begin_again, say_goodbye }
import ./plan_helpers {
  add_to_plan, advice_of, follow_the_mark, plan_of, remove_from_plan, setting_in,
}
import ./storage_helpers { fall_behind, save_from_before_the_notebook, saved }
import ./town_plans { Plans, Setting }

// The model lists every group, with those that have Mam first, then those that have Tomas, and so
// on.
fn groups_of(people: [Person]) -> List<List<Person>> {
  first = people.first() else return [[]]
  rest = groups_of(people[1..])
  rest.map(group => [first] + group) + rest
}

// It offers them as plans, the largest first, until one has only known cures and can be done.
fn first_allowed(setting: Setting, ending: Ending?) -> Plan? {
  groups_of(Person.all)
    .sorted_by(group => -group.size)
    .map(people => Plan { ending, people })
    .filter(plan => plan.people.all(person => setting.curable.has(person)))
    .first_where(plan => plan.is_possible(Evening(setting.start)))
}

test "the best group is the first that's allowed, whatever the ending and the notebook" {
  set_time_limit(120s)
  curable: List<Person> = each(Person.all, [:osip, :adler, :pia, :runa], [:runa, :mam], [])
  here = setting_in(each(1736, 2, 8, 91), curable: curable)
  for ending in [none] + endings_from(here.start).map(ending => some(ending)) {
    var plans = Plans {}
    plans.by_town[here.town] = Plan { ending }
    expect plans.choose_best(here) == first_allowed(here, ending)
    expect plans.open(here) == first_allowed(here, ending)
  }
}

test "with a full notebook and no ending, the best group is as large as the atlas says" {
  set_time_limit(10m)
  for town in 1..=last_town {
    here = setting_in(town)
    var plans = Plans {}
    expect plans.choose_best(here).people.size == most_to_put_right(here.start)
  }
}

// In town 8 Mam can only be put right alone, and she isn't one of the best five.
test "the best of those whose cures are known needn't be part of the best of all" {
  var plans = Plans {}
  expect plans.choose_best(setting_in(8)).people == [:tomas, :osip, :adler, :pia, :runa]
  expect plans.choose_best(setting_in(8, curable: [:mam, :tomas])).people == [:mam]
}

test "a saved ending that no evening could reach doesn't bind the best group" {
  var plans = Plans {}
  plans.by_town[1736] = Plan { ending: Ending { missed: [:mam], district: 0 } }
  expect plans.choose_best(setting_in(1736))
    == Plan { people: [:mam, :tomas, :adler, :kasimir, :runa] }
}

const best_in_lindenwick = "Mam, Tomas, Miss Adler, Kasimir and Runa"

const among_known = "Among those whose cures are in your notebook"

// Presses the button, and returns the notice without its "×". Earlier ones are given time to go.
fn plan_the_best(tab: BrowserTab) -> Text {
  if tab.count(css(".toast")) > 0 { wait(10s) }
  tab.click("Atlas")
  tab.click("Plan the best evening")
  expect tab.is_visible("An atlas of endings")
  notice = tab.texts(css(".toast")).join(" / ").replace(" ×", "")
  tab.click("Walk")
  notice
}

test "the best evening is an ordinary plan, and Miss Adler wins a tie with Pia" with test_tabs {
  tab = open_town(has_full_notebook: true)
  expect plan_the_best(tab) == "Planned: {best_in_lindenwick}"
  expect advice_of(tab) == ([:osip], [:pia, :kasimir])
  tab.click("Notebook")
  expect tab.texts(css(".entry:has(.chosen) h3 b"))
    == ["Mam", "Tomas", "Miss Adler", "Kasimir", "Runa"]
  tab.click("Atlas")
  expect tab.count(css(".chosen")) == 0 and not tab.is_visible(among_known)
  expect plan_the_best(tab) == "Planned: {best_in_lindenwick}"
  tab.reload()
  expect plan_of(tab) == ["Your plan is still possible", "Put right: {best_in_lindenwick}"]
  tab.visit("/?town=2")
  expect plan_of(tab) == []
}

test "in town 8 the best evening drops Mam, though it begins with her, and it can be walked"
    with test_tabs {
  tab = open_town(town: 8, has_full_notebook: true)
  add_to_plan(tab, people: [:mam])
  expect plan_the_best(tab) == "Planned: Tomas, Osip, Miss Adler, Pia and Runa"
  expect plan_of(tab)[1] == "Put right: Tomas, Osip, Miss Adler, Pia and Runa"
  expect advice_of(tab).0 == [:mam]
  for person in [Person.mam, :osip, :kasimir, :runa, :adler, :tomas] {
    _ = follow_the_mark(tab, person)
  }

  tab.click(css(".subject:has(.planned)"))
  tab.click("Post the letter")
  expect tab.texts(css(".tally")) == ["6 goodbyes, 1 letter, 5 things put right"]
  expect plan_of(tab)[0] == "You did all that you planned"
}

test "in town 2 two ways keep to the best evening, and one of its people can be removed"
    with test_tabs {
  tab = open_town(town: 2, has_full_notebook: true)
  expect plan_the_best(tab) == "Planned: Tomas, Osip, Miss Adler, Pia and Kasimir"
  (keeps, gives_up) = advice_of(tab)
  expect keeps == [:mam, :runa] and gives_up.size == 3
  remove_from_plan(tab, people: [:osip])
  expect plan_of(tab)[1] == "Put right: Tomas, Miss Adler, Pia and Kasimir"
}

test "a planned ending stays, and only evenings with that ending count" with test_tabs {
  tab = open_town(has_full_notebook: true)
  add_to_plan(tab, ending: "Letters to Pia and Kasimir")
  expect plan_the_best(tab) == "Planned: Mam, Tomas and Pia"
  expect plan_of(tab)[1..]
    == ["Ending: Letters to Pia and Kasimir", "Put right: Mam, Tomas and Pia"]
  add_to_plan(tab, ending: "Letters to Mam and Runa")
  expect plan_the_best(tab) == "Planned: Mam, Tomas, Pia, Kasimir and Runa"
  remove_from_plan(tab, ending: "Letters to Mam and Runa")
  expect plan_the_best(tab) == "Planned: {best_in_lindenwick}"
  expect plan_of(tab)[1..] == ["Put right: {best_in_lindenwick}"]
}

test "the best evening takes no notice of tonight's walk, and leaves it as it was" with test_tabs {
  tab = open_town(has_full_notebook: true)
  say_goodbye(tab, :kasimir)
  walked = saved(tab, :walks)
  expect plan_the_best(tab) == "Planned: {best_in_lindenwick}"
  expect plan_of(tab)[0] == "Your plan is out of reach tonight"
  expect tab.texts(css(".scene .eyebrow")) == ["Seven o’clock · Lantern Isle"]
  expect tab.texts(css(".pin.met .name")) == ["Kasimir"]
  expect saved(tab, :walks) == walked
  end_walk_early(tab)
  post_and_begin_again(tab)
  expect plan_of(tab)[0] == "Your plan is still possible"
}

test "the best evening gives away no cure that the notebook lacks" with test_tabs {
  tab = open_tab("/")
  add_to_plan(tab, ending: "A letter to Tomas")
  expect plan_the_best(tab) == "Planned: nobody, as your notebook has no cure that fits"
  expect plan_of(tab)[1..] == ["Ending: A letter to Tomas"]
  remove_from_plan(tab, ending: "A letter to Tomas")
  say_goodbye(tab, :osip)
  say_goodbye(tab, :tomas, topic: "Show Father’s watch")
  expect plan_the_best(tab) == "Planned: Tomas"
  expect plan_of(tab) == ["Your plan is still possible", "Put right: Tomas"]
  tab.click("Atlas")
  expect tab.is_visible(among_known)
}

test "a tab that has fallen behind plans for the newest ending, and undoes nothing" with test_tabs {
  (one, other) = (open_town(has_full_notebook: true), open_tab("/?town=2"))
  add_to_plan(other, people: [:osip])
  cross_to(other, :mam)
  add_to_plan(one, ending: "Letters to Pia and Kasimir")
  walked = saved(one, :walks)
  fall_behind(one, save_from_before_the_notebook())
  expect plan_of(one) == []
  expect plan_the_best(one) == "Planned: Mam, Tomas and Pia"
  expect saved(one, :walks) == walked
  expect plan_of(other)[1..] == ["Put right: Osip"]
}
