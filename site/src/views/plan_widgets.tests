import test_tabs { BrowserTab, css, open_tab, wait }
import ../page_helpers {
  add_to_plan, cross_to, end_walk_early, in_letter, make_long_plan, open_town, post_and_begin_again,
  remove_from_plan, say_goodbye, walk_past,
}
import ../people { Person }
import ../storage_helpers {
  fall_behind, overwrite, reload_with, save_from_before_the_notebook, saved,
}

with test_tabs

const refusal = "No evening in this town can do all of that"

fn plan_of(tab: BrowserTab) -> List<Text> { tab.texts(css(".plan :is(p, li)")) }

test "only someone whose cure is in the notebook can be added" {
  tab = open_tab("/")
  tab.click("Notebook")
  expect tab.count(css(".replan")) == 0
  tab.click("Walk")
  say_goodbye(tab, :osip)
  say_goodbye(tab, :tomas, topic: "Show Father’s watch")
  expect plan_of(tab) == []
  tab.click("Notebook")
  expect tab.attribute(css(".replan"), "aria-label") == "Add to plan: Tomas"
}

test "what no evening could do is refused, and another ending replaces the first" {
  tab = open_town(has_full_notebook: true)
  add_to_plan(tab, people: [:tomas], ending: "A letter to Tomas")
  expect not tab.is_visible(refusal)
  if each(true, false) {
    add_to_plan(tab, people: [:osip])
  } else {
    add_to_plan(tab, ending: "Letters to Osip and Pia")
  }

  expect tab.is_visible(refusal)
  expect plan_of(tab)
    == ["Your plan is still possible", "Ending: A letter to Tomas", "Put right: Tomas"]
  tab.click("Atlas")
  expect tab.texts(css(".leaf:has(.chosen) .unfound b")) == ["A letter to Tomas"]
  tab.click("Add to plan: A letter to Miss Adler")
  expect tab.texts(css(".leaf:has(.chosen) b")) == ["A letter to Miss Adler"]
  expect tab.count(css(".leaf:has(.chosen) .found")) == 1
  tab.click("Notebook")
  expect tab.texts(css(".entry:has(.chosen) h3 b")) == ["Tomas"]
  remove_from_plan(tab, people: [:tomas])
  expect plan_of(tab) == ["Your plan is still possible", "Ending: A letter to Miss Adler"]
  remove_from_plan(tab, ending: "A letter to Miss Adler")
  expect plan_of(tab) == []
}

test "in town 91, Kasimir is refused even with an empty plan" {
  tab = open_town(town: 91, has_full_notebook: true)
  add_to_plan(tab, people: [:kasimir])
  expect tab.is_visible(refusal) and plan_of(tab) == []
}

test "a walk that was cut short can't be planned" {
  tab = open_tab("/")
  say_goodbye(tab, :pia)
  end_walk_early(tab)
  tab.click("Atlas")
  expect tab.count(css(".cut-short .plate")) == 1 and tab.count(css(".cut-short .replan")) == 0
  expect tab.count(css(".endings .replan")) == 10
}

test "a plan lasts through walking again, a reload and travel, and each town has its own" {
  tab = open_tab("/")
  add_to_plan(tab, ending: "Letters to Osip and Pia")
  walk_past(tab, [:kasimir, :tomas, :adler, :runa, :mam])
  tab.click("Post both letters")
  expect plan_of(tab) == ["You did all that you planned", "Ending: Letters to Osip and Pia"]
  tab.click("Walk it again")
  tab.reload()
  expect plan_of(tab) == ["Your plan is still possible", "Ending: Letters to Osip and Pia"]
  tab.visit("/?town=2")
  expect plan_of(tab) == []
  tab.click("Towns")
  tab.click(css(".visited b", text: "Lindenwick, no. 1736"))
  expect plan_of(tab) == ["Your plan is still possible", "Ending: Letters to Osip and Pia"]
}

test "two tabs plan and walk at once, and neither undoes the other" {
  (one, other) = (open_town(has_full_notebook: true), open_tab("/"))
  add_to_plan(one, people: [:tomas], ending: "A letter to Tomas")
  expect saved(other, :walks) == save_from_before_the_notebook()
  cross_to(other, :osip)
  walked = saved(other, :walks)

  // The first tab is put back to before any of that, and isn't told what has happened since.
  fall_behind(one, save_from_before_the_notebook())
  expect plan_of(one) == []
  add_to_plan(one, people: [:osip])
  expect one.is_visible(refusal)
  remove_from_plan(one, ending: "A letter to Tomas")
  expect saved(one, :walks) == walked
  expect plan_of(other) == ["Your plan is still possible", "Put right: Tomas"]
  expect other.texts(css(".scene h2")) == ["Osip"]
}

test "a damaged plan costs no walks, and a new one can be made" {
  tab = open_town(has_full_notebook: true)
  add_to_plan(tab, people: [:tomas], ending: "A letter to Tomas")
  text = saved(tab, :plans)
  damaged = each("[", text.replace("tomas", "nobody"), text.replace(`"district":4`, `"district":0`))
  reload_with(tab, :plans, damaged)
  expect plan_of(tab) == [] and tab.count(css(".toast")) == 0
  add_to_plan(tab, people: [:osip])
  expect plan_of(tab) == ["Your plan is still possible", "Put right: Osip"]
  expect saved(tab, :walks) == save_from_before_the_notebook()
}

test "a plan that outlives the walks doesn't give away a cure" {
  tab = open_town(has_full_notebook: true)
  add_to_plan(tab, people: [:tomas], ending: "A letter to Tomas")
  overwrite(tab, :walks, none)
  expect plan_of(tab) == ["Your plan is still possible", "Ending: A letter to Tomas"]
}

// The ways that keep to the plan, and those that give it up. The map has to flag just the first.
fn advice(tab: BrowserTab) -> (List<Person>, List<Person>) {
  keeps = ways_with(tab, ".advice:not(.dear)", "Keeps to your plan")
  expect keeps == Person.all.filter(person => {
    tab.count(css(".pin:has([data-person={person.name}]) .keeps svg")) == 1
  })

  (keeps, ways_with(tab, ".advice.dear", "Gives up your plan"))
}

fn ways_with(tab: BrowserTab, line: Str, words: Str) -> List<Person> {
  Person.all.filter(person => tab.texts(css("[data-way={person.name}] {line}")) == [words])
}

fn is_warned_of_stopping(tab: BrowserTab) -> Bool {
  tab.click("End the walk here")
  is_warned = tab.has_text(css("dialog"), "instead. This gives up your plan.")
  tab.click("Keep walking")
  is_warned
}

test "each way says what it does to a planned ending, and stopping warns" {
  tab = open_tab("/")
  expect advice(tab) == ([], [])
  add_to_plan(tab, ending: "Letters to Osip and Pia")
  expect advice(tab) == ([:kasimir], [:osip, :pia])
  expect tab.is_visible("Kasimir on Laundry Bridge: you can cross from here, keeps to your plan")
  say_goodbye(tab, :kasimir)
  expect advice(tab) == ([:tomas, :adler], [:osip, :runa])
  expect is_warned_of_stopping(tab)

  // Nothing is forbidden, and once the plan is lost there's no more advice.
  say_goodbye(tab, :osip)
  expect plan_of(tab)[0] == "Your plan is out of reach tonight"
  expect advice(tab) == ([], []) and not is_warned_of_stopping(tab)
}

test "the ways go by the whole plan, and by what has already been said" {
  tab = open_town(has_full_notebook: true)
  add_to_plan(tab, people: [:pia, :kasimir])
  expect advice(tab) == ([:osip], [:pia, :kasimir])
  say_goodbye(tab, :osip)
  expect advice(tab) == ([:adler], [:tomas, :kasimir, :runa])
  say_goodbye(tab, :adler)
  cross_to(tab, :pia)
  expect tab.texts(css(".option:has(.planned) .prompt")) == ["Speak of Miss Adler’s sight"]
  expect tab.texts(css(".planned")) == ["in your plan"]
  expect plan_of(tab) == ["Your plan is still possible", "Put right: Pia and Kasimir"]
  tab.click("Just stay a while")
  expect plan_of(tab)[0] == "Your plan is out of reach tonight"
  tab.click("Walk on to Ropewalk")
  expect tab.texts(css(".way b")) == ["Kasimir"] and not tab.has_text(css(".way"), "plan")
  remove_from_plan(tab, people: [:pia])
  expect plan_of(tab)[0] == "Your plan is still possible" and advice(tab) == ([:kasimir], [])
  add_to_plan(tab, people: [:pia])
  expect plan_of(tab) == ["Your plan is out of reach tonight", "Put right: Pia and Kasimir"]

  // Kasimir could still be put right, but the plan can't be done.
  cross_to(tab, :kasimir)
  expect tab.is_visible("Unfold Pia’s drawing") and tab.count(css(".planned")) == 0
}

test "stopping is no loss if a letter can do the rest, and the letter is marked but not chosen" {
  tab = open_town(has_full_notebook: true)
  add_to_plan(tab, people: [:tomas])
  say_goodbye(tab, :osip)
  expect not is_warned_of_stopping(tab)
  end_walk_early(tab)
  expect tab.texts(css(in_letter(:tomas, "[aria-pressed=true]"))) == ["Apologize"]
  expect tab.has_text(css(".subject:has(.planned)"), "Pass on: Father’s watch")
  expect plan_of(tab)[0] == "Your plan is still possible"
  is_passed_on = each(false, true)
  if is_passed_on { tab.click(css(".subject:has(.planned)")) }
  tab.click("Post all 6 letters")
  expect plan_of(tab)[0]
    == (if is_passed_on {
      "You did all that you planned"
    } else {
      "Your plan will keep for another evening"
    })
}

test "following the marks puts right the most that an evening can" {
  tab = open_town(has_full_notebook: true)
  add_to_plan(tab, people: [:mam, :tomas, :adler, :kasimir, :runa])
  for person in [Person.osip, :tomas, :pia, :kasimir, :runa, :mam] {
    expect advice(tab).0 == [person]
    cross_to(tab, person)
    is_marked = tab.count(css(".planned")) == 1
    expect is_marked == (person is not :osip | :pia)
    tab.click(if is_marked { css(".option:has(.planned)") } else { "Just stay a while" })
    tab.click(css(".actions .primary"))
  }

  tab.click(css(".subject:has(.planned)"))
  tab.click("Post the letter")
  expect tab.texts(css(".tally")) == ["6 goodbyes, 1 letter, 5 things put right"]
  expect plan_of(tab)[0] == "You did all that you planned"
}

test "a flagged way still shows whom it loses, and that it would be lost itself" {
  tab = open_tab("/")
  add_to_plan(tab, ending: "Letters to Mam and Runa")
  walk_past(tab, [:osip, :tomas, :adler])
  expect tab.count(css(".at:has(.keeps) .toll .portrait")) == 2
  tab.hover(css("[data-way=runa]"))
  expect tab.texts(css(".pin.at_stake .name")) == ["Pia", "Kasimir"]
  expect advice(tab) == ([:kasimir], [:runa])
}

test "the question about stopping follows a plan that's changed in another tab" {
  (one, other) = (open_tab("/"), open_tab("/"))
  say_goodbye(one, :kasimir)
  one.click("End the walk here")
  add_to_plan(other, ending: "Letters to Osip and Pia")
  expect one.has_text(css("dialog"), "This gives up your plan.")
  remove_from_plan(other, ending: "Letters to Osip and Pia")
  expect not one.has_text(css("dialog"), "This gives up your plan.")
  one.click("Sit down and write")
  expect other.texts(css(".scene h2")) == ["You go no further"]
}

fn expect_fit(tab: BrowserTab, across: Int, down: Int) {
  for part in ["html", ".paper", ".scene", ".plan"] {
    expect not tab.overflows_horizontally(css(part))
  }

  scene = tab.bounding_box(css(".scene"))
  for words in tab.bounding_boxes(css(".plan :is(p, li), .pockets :is(h2, li)")) {
    expect words.x >= 0.0 and words.x + words.width <= F64(across)
    expect words.y >= scene.y + scene.height and words.y + words.height <= F64(down)
  }

  // That's room for a way, and the button under it.
  expect scene.height >= 160.0
}

test "on a phone, the plan and what you carry can be read all evening, and leave room to play" {
  set_time_limit(5m)
  (across, down) = each((360, 640), (640, 360))
  tab = open_town(window: (across, down), is_still: true, has_full_notebook: true)
  make_long_plan(tab)
  for screen in ["Atlas", "Notebook"] {
    tab.click(screen)
    expect not tab.overflows_horizontally(css("html"))
    expect not tab.overflows_horizontally(css(".album"))
  }

  tab.click("Walk")
  var carried = List<Text>()
  for person in [Person.osip, :tomas, :pia, :kasimir, :runa, :mam] {
    expect_fit(tab, across, down)
    cross_to(tab, person)
    expect_fit(tab, across, down)
    tab.click(if person is :osip | :pia { "Just stay a while" } else { css(".planned") })
    carried.push(person.gives().title)
    expect tab.is_visible("You carry") and tab.texts(css(".pockets li")) == carried
    expect_fit(tab, across, down)
    tab.click(css(".actions .primary"))
  }

  expect_fit(tab, across, down)
}

test "on a phone, the longest letter button fits with its mark" {
  set_time_limit(120s)
  tab = open_town(window: (360, 640), has_full_notebook: true)
  add_to_plan(tab, people: [:pia])
  walk_past(tab, [:osip, :adler])
  end_walk_early(tab)
  expect tab.has_text(css(".subject:has(.planned)"), "Pass on: Miss Adler is losing her sight")
  expect not tab.overflows_horizontally(css("[aria-label='Letter to Pia']"))
  expect_fit(tab, 360, 640)
}

const best_in_lindenwick = "Mam, Tomas, Miss Adler, Kasimir and Runa"

// Presses the button, and returns the notice without its "×". Earlier ones are given time to go.
fn plan_the_best(tab: BrowserTab) -> Text {
  if tab.count(css(".toast")) > 0 { wait(10s) }
  tab.click("Atlas")
  tab.click("Plan the best evening")
  expect tab.is_visible("An atlas of endings")
  notice = tab.texts(css(".toast")).join(" / ").replace(" ×", "")
  tab.click("Walk")
  notice
}

test "the best evening is an ordinary plan, and Miss Adler wins a tie with Pia" {
  tab = open_town(has_full_notebook: true)
  expect plan_the_best(tab) == "Planned: {best_in_lindenwick}"
  expect advice(tab) == ([:osip], [:pia, :kasimir])
  tab.click("Notebook")
  expect tab.texts(css(".entry:has(.chosen) h3 b"))
    == ["Mam", "Tomas", "Miss Adler", "Kasimir", "Runa"]
  tab.click("Atlas")
  expect tab.count(css(".chosen")) == 0 and not tab.is_visible(among_known)
  expect plan_the_best(tab) == "Planned: {best_in_lindenwick}"
  tab.reload()
  expect plan_of(tab) == ["Your plan is still possible", "Put right: {best_in_lindenwick}"]
  tab.visit("/?town=2")
  expect plan_of(tab) == []
}

test "in town 8 the best evening drops Mam, though it begins with her, and it can be walked" {
  tab = open_town(town: 8, has_full_notebook: true)
  add_to_plan(tab, people: [:mam])
  expect plan_the_best(tab) == "Planned: Tomas, Osip, Miss Adler, Pia and Runa"
  expect plan_of(tab)[1] == "Put right: Tomas, Osip, Miss Adler, Pia and Runa"
  expect advice(tab).0 == [:mam]
  for person in [Person.mam, :osip, :kasimir, :runa, :adler, :tomas] {
    cross_to(tab, person)
    is_marked = tab.count(css(".planned")) == 1
    tab.click(if is_marked { css(".option:has(.planned)") } else { "Just stay a while" })
    tab.click(css(".actions .primary"))
  }

  tab.click(css(".subject:has(.planned)"))
  tab.click("Post the letter")
  expect tab.texts(css(".tally")) == ["6 goodbyes, 1 letter, 5 things put right"]
  expect plan_of(tab)[0] == "You did all that you planned"
}

test "in town 2 two ways keep to the best evening, and one of its people can be removed" {
  tab = open_town(town: 2, has_full_notebook: true)
  expect plan_the_best(tab) == "Planned: Tomas, Osip, Miss Adler, Pia and Kasimir"
  (keeps, gives_up) = advice(tab)
  expect keeps == [:mam, :runa] and gives_up.size == 3
  remove_from_plan(tab, people: [:osip])
  expect plan_of(tab)[1] == "Put right: Tomas, Miss Adler, Pia and Kasimir"
}

test "a planned ending stays, and only evenings with that ending count" {
  tab = open_town(has_full_notebook: true)
  add_to_plan(tab, ending: "Letters to Pia and Kasimir")
  expect plan_the_best(tab) == "Planned: Mam, Tomas and Pia"
  expect plan_of(tab)[1..]
    == ["Ending: Letters to Pia and Kasimir", "Put right: Mam, Tomas and Pia"]
  add_to_plan(tab, ending: "Letters to Mam and Runa")
  expect plan_the_best(tab) == "Planned: Mam, Tomas, Pia, Kasimir and Runa"
  remove_from_plan(tab, ending: "Letters to Mam and Runa")
  expect plan_the_best(tab) == "Planned: {best_in_lindenwick}"
  expect plan_of(tab)[1..] == ["Put right: {best_in_lindenwick}"]
}

test "the best evening takes no notice of tonight's walk, and leaves it as it was" {
  tab = open_town(has_full_notebook: true)
  say_goodbye(tab, :kasimir)
  walked = saved(tab, :walks)
  expect plan_the_best(tab) == "Planned: {best_in_lindenwick}"
  expect plan_of(tab)[0] == "Your plan is out of reach tonight"
  expect tab.texts(css(".scene .eyebrow")) == ["Seven o’clock · Lantern Isle"]
  expect tab.texts(css(".pin.met .name")) == ["Kasimir"]
  expect saved(tab, :walks) == walked
  end_walk_early(tab)
  post_and_begin_again(tab)
  expect plan_of(tab)[0] == "Your plan is still possible"
}

const among_known = "Among those whose cures are in your notebook"

test "the best evening gives away no cure that the notebook lacks" {
  tab = open_tab("/")
  add_to_plan(tab, ending: "A letter to Tomas")
  expect plan_the_best(tab) == "Planned: nobody, as your notebook has no cure that fits"
  expect plan_of(tab)[1..] == ["Ending: A letter to Tomas"]
  remove_from_plan(tab, ending: "A letter to Tomas")
  say_goodbye(tab, :osip)
  say_goodbye(tab, :tomas, topic: "Show Father’s watch")
  expect plan_the_best(tab) == "Planned: Tomas"
  expect plan_of(tab) == ["Your plan is still possible", "Put right: Tomas"]
  tab.click("Atlas")
  expect tab.is_visible(among_known)
}

test "a tab that has fallen behind plans for the newest ending, and undoes nothing" {
  (one, other) = (open_town(has_full_notebook: true), open_tab("/?town=2"))
  add_to_plan(other, people: [:osip])
  cross_to(other, :mam)
  add_to_plan(one, ending: "Letters to Pia and Kasimir")
  walked = saved(one, :walks)
  fall_behind(one, save_from_before_the_notebook())
  expect plan_of(one) == []
  expect plan_the_best(one) == "Planned: Mam, Tomas and Pia"
  expect saved(one, :walks) == walked
  expect plan_of(other)[1..] == ["Put right: Osip"]
}

test "on a phone, the button for the best evening shows whole, under the atlas's figures" {
  set_time_limit(120s)
  tab = open_town(window: (360, 640), has_full_notebook: each(true, false))
  tab.click("Atlas")
  (button, figures) = (tab.bounding_box("Plan the best evening"), tab.bounding_box(css(".figures")))
  expect button.x >= 0.0 and button.x + button.width <= 360.0 and button.y + button.height <= 640.0
  expect 0.0 <= button.y - (figures.y + figures.height) <= 20.0
  for part in ["html", ".album", ".best button"] {
    expect not tab.overflows_horizontally(css(part))
  }
}
