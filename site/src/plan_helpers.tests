// What the tests of plans share.
import test_tabs { BrowserTab, css }
import ./endings { Ending, endings_from }
import ./map/chart { Chart, TownNumber }
import ./page_helpers { cross_to }
import ./people { Person }
import ./town_plans { Setting }

pub fn setting_in(town: TownNumber, curable: [Person] = Person.all) -> Setting {
  Setting { town, start: Chart(town).layout.start, curable }
}

pub fn ending_without(missed: [Person]) -> Ending {
  endings_from(Chart(1736).layout.start).first_where(ending => ending.missed == missed)
    else panic("the town has that ending")
}

// An ending goes by its title in the atlas.
pub fn add_to_plan(tab: BrowserTab, people: [Person] = [], ending: Str? = none) {
  replan(tab, "Add to plan", people, ending)
}

pub fn remove_from_plan(tab: BrowserTab, people: [Person] = [], ending: Str? = none) {
  replan(tab, "Remove from plan", people, ending)
}

fn replan(tab: BrowserTab, verb: Str, people: [Person], ending: Str?) {
  for person in people { click_on_screen(tab, "Notebook", "{verb}: {person.called}") }
  if ending is some(title) { click_on_screen(tab, "Atlas", "{verb}: {title}") }
}

fn click_on_screen(tab: BrowserTab, screen: Str, button: Str) {
  tab.click(screen)
  tab.click(button)
  tab.click("Walk")
}

// As many people as one evening can put right, and an ending. It takes a full notebook.
pub fn make_long_plan(tab: BrowserTab) {
  people = [Person.mam, :tomas, :adler, :kasimir, :runa]
  add_to_plan(tab, people: people, ending: "A letter to Miss Adler")
}

pub fn plan_of(tab: BrowserTab) -> List<Text> { tab.texts(css(".plan :is(p, li)")) }

// The ways that keep to the plan, and those that give it up. The map has to flag just the first.
pub fn advice_of(tab: BrowserTab) -> (List<Person>, List<Person>) {
  keeps = ways_with(tab, ".advice:not(.dear)", "Keeps to your plan")
  expect keeps == Person.all.filter(person => {
    tab.count(css(".pin:has([data-person={person.name}]) .keeps svg")) == 1
  })

  (keeps, ways_with(tab, ".advice.dear", "Gives up your plan"))
}

fn ways_with(tab: BrowserTab, line: Str, words: Str) -> List<Person> {
  Person.all.filter(person => tab.texts(css("[data-way={person.name}] {line}")) == [words])
}

// Says goodbye with the marked words, or in silence if there are none. Returns whether there were.
pub fn follow_the_mark(tab: BrowserTab, person: Person) -> Bool {
  cross_to(tab, person)
  is_marked = tab.count(css(".planned")) == 1
  tab.click(if is_marked { css(".option:has(.planned)") } else { "Just stay a while" })
  tab.click(css(".actions .primary"))
  is_marked
}
