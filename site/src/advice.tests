import test_tabs { BrowserTab, css, open_tab }
import ./endings { ending_of, endings_from }
import ./evening { Letter }
import ./helpers { after_meeting_osip }
import ./map/chart { Chart }
import ./page_helpers { cross_to, end_walk_early, in_letter, open_town, say_goodbye, walk_past }
import ./plan_helpers { add_to_plan, advice_of, follow_the_mark, plan_of, remove_from_plan }

fn ways_that_keep(plan: Plan, evening: Evening) -> List<Person> {
  Person.all.filter(next => is_kept_by_crossing(plan, evening, next))
}

test "a way can leave each part possible alone, and still give up the whole" {
  evening = after_meeting_osip()
  expect ways_that_keep(Plan { people: [:pia, :kasimir] }, evening) == [:adler]
  expect is_kept_by_crossing(Plan { people: [each(Person.pia, Person.kasimir)] }, evening, :tomas)
}

test "a walk that's cut short is no ending, even if it's planned as one" {
  evening = after_meeting_osip()
  plan = Plan { ending: ending_of(evening.walk) }
  expect not plan.is_possible(evening) and not is_kept_by_stopping(plan, evening)
}

// The model plays real moves. It tries stopping early, and both the right words and silence.
fn next_states(evening: Evening) -> List<Evening> {
  var states = List<Evening>()
  for person in Person.all {
    var crossed = copy evening, spoke = copy evening, wrote = copy evening
    crossed.cross(person)
    if evening.companion() == person { spoke.bring_up(person.needs()) }
    wrote.rewrite(Letter { to: person, subject: :tidings })
    states.append([crossed, spoke, wrote])
  }

  var silent = copy evening, walked = copy evening, stopped = copy evening, posted = copy evening
  silent.bring_up(none)
  walked.walk_on()
  stopped.stop()
  posted.post()
  (states + [silent, walked, stopped, posted]).filter(state => state != evening)
}

// Checks every state that can follow this one, and returns whether any play does the plan.
fn check_all_play(plan: Plan, evening: Evening) -> Bool {
  var can_do = evening.stage == :posted
    and plan.people.all(person => evening.put_right().has(person))
    and (plan.ending is none or plan.ending?.missed == evening.letters.map(letter => letter.to))
  for state in next_states(evening) {
    does = check_all_play(plan, state)
    can_do = can_do or does
    if evening.stage != :choosing { continue }
    if state.companion() is some(next) {
      expect is_kept_by_crossing(plan, evening, next) == does
    } else {
      expect is_kept_by_stopping(plan, evening) == does
    }
  }

  expect plan.is_possible(evening) == can_do
  can_do
}

test "at every turn of every evening, the answers agree with playing it out" {
  set_time_limit(120s)
  start = Chart(each(1736, 2, 91)).layout.start
  people: List<Person> = each([], [:tomas], [:pia, :kasimir], [:mam, :adler, :runa])
  endings = endings_from(start)
  for ending in [none, some(endings[0]), some(endings[3])] {
    _ = check_all_play(Plan { ending, people }, Evening(start))
  }
}

fn is_warned_of_stopping(tab: BrowserTab) -> Bool {
  tab.click("End the walk here")
  is_warned = tab.has_text(css("dialog"), "instead. This gives up your plan.")
  tab.click("Keep walking")
  is_warned
}

test "each way says what it does to a planned ending, and stopping warns" with test_tabs {
  tab = open_tab("/")
  expect advice_of(tab) == ([], [])
  add_to_plan(tab, ending: "Letters to Osip and Pia")
  expect advice_of(tab) == ([:kasimir], [:osip, :pia])
  expect tab.is_visible("Kasimir on Laundry Bridge: you can cross from here, keeps to your plan")
  say_goodbye(tab, :kasimir)
  expect advice_of(tab) == ([:tomas, :adler], [:osip, :runa])
  expect is_warned_of_stopping(tab)

  // Nothing is forbidden, and once the plan is lost there's no more advice.
  say_goodbye(tab, :osip)
  expect plan_of(tab)[0] == "Your plan is out of reach tonight"
  expect advice_of(tab) == ([], []) and not is_warned_of_stopping(tab)
}

test "the ways go by the whole plan, and by what has already been said" with test_tabs {
  tab = open_town(has_full_notebook: true)
  add_to_plan(tab, people: [:pia, :kasimir])
  expect advice_of(tab) == ([:osip], [:pia, :kasimir])
  say_goodbye(tab, :osip)
  expect advice_of(tab) == ([:adler], [:tomas, :kasimir, :runa])
  say_goodbye(tab, :adler)
  cross_to(tab, :pia)
  expect tab.texts(css(".option:has(.planned) .prompt")) == ["Speak of Miss Adler’s sight"]
  expect tab.texts(css(".planned")) == ["in your plan"]
  expect plan_of(tab) == ["Your plan is still possible", "Put right: Pia and Kasimir"]
  tab.click("Just stay a while")
  expect plan_of(tab)[0] == "Your plan is out of reach tonight"
  tab.click("Walk on to Ropewalk")
  expect tab.texts(css(".way b")) == ["Kasimir"] and not tab.has_text(css(".way"), "plan")
  remove_from_plan(tab, people: [:pia])
  expect plan_of(tab)[0] == "Your plan is still possible" and advice_of(tab) == ([:kasimir], [])
  add_to_plan(tab, people: [:pia])
  expect plan_of(tab) == ["Your plan is out of reach tonight", "Put right: Pia and Kasimir"]

  // Kasimir could still be put right, but the plan can't be done.
  cross_to(tab, :kasimir)
  expect tab.is_visible("Unfold Pia’s drawing") and tab.count(css(".planned")) == 0
}

test "stopping is no loss if a letter can do the rest, and the letter is marked but not chosen"
    with test_tabs {
  tab = open_town(has_full_notebook: true)
  add_to_plan(tab, people: [:tomas])
  say_goodbye(tab, :osip)
  expect not is_warned_of_stopping(tab)
  end_walk_early(tab)
  expect tab.texts(css(in_letter(:tomas, "[aria-pressed=true]"))) == ["Apologize"]
  expect tab.has_text(css(".subject:has(.planned)"), "Pass on: Father’s watch")
  expect plan_of(tab)[0] == "Your plan is still possible"
  is_passed_on = each(false, true)
  if is_passed_on { tab.click(css(".subject:has(.planned)")) }
  tab.click("Post all 6 letters")
  expect plan_of(tab)[0]
    == (if is_passed_on {
      "You did all that you planned"
    } else {
      "Your plan will keep for another evening"
    })
}

test "following the marks puts right the most that an evening can" with test_tabs {
  tab = open_town(has_full_notebook: true)
  add_to_plan(tab, people: [:mam, :tomas, :adler, :kasimir, :runa])
  for person in [Person.osip, :tomas, :pia, :kasimir, :runa, :mam] {
    expect advice_of(tab).0 == [person]
    is_marked = follow_the_mark(tab, person)
    expect is_marked == (person is not :osip | :pia)
  }

  tab.click(css(".subject:has(.planned)"))
  tab.click("Post the letter")
  expect tab.texts(css(".tally")) == ["6 goodbyes, 1 letter, 5 things put right"]
  expect plan_of(tab)[0] == "You did all that you planned"
}

test "a flagged way still shows whom it loses, and that it would be lost itself" with test_tabs {
  tab = open_tab("/")
  add_to_plan(tab, ending: "Letters to Mam and Runa")
  walk_past(tab, [:osip, :tomas, :adler])
  expect tab.count(css(".at:has(.keeps) .toll .portrait")) == 2
  tab.hover(css("[data-way=runa]"))
  expect tab.texts(css(".pin.at_stake .name")) == ["Pia", "Kasimir"]
  expect advice_of(tab) == ([:kasimir], [:runa])
}

test "the question about stopping follows a plan that's changed in another tab" with test_tabs {
  (one, other) = (open_tab("/"), open_tab("/"))
  say_goodbye(one, :kasimir)
  one.click("End the walk here")
  add_to_plan(other, ending: "Letters to Osip and Pia")
  expect one.has_text(css("dialog"), "This gives up your plan.")
  remove_from_plan(other, ending: "Letters to Osip and Pia")
  expect not one.has_text(css("dialog"), "This gives up your plan.")
  one.click("Sit down and write")
  expect other.texts(css(".scene h2")) == ["You go no further"]
}
