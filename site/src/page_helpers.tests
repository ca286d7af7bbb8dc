// Steps that the page tests share. They play in Lindenwick, the first town, which is laid out so:
//
//   Ropewalk (home) to Lantern Isle     Osip and Kasimir
//   Ropewalk to Coopers’ Yard           Pia
//   Coopers’ Yard to Lantern Isle       Tomas and Miss Adler
//   Lantern Isle to Old Market          Runa
//   Old Market to Millgate              Mam
import test_tabs { BrowserTab, css, open_tab }
import ./people { Person }

pub fn cross_to(tab: BrowserTab, person: Person) {
  tab.click(css(".way b", text: person.called))
  tab.click(css(".actions .primary"))
}

pub fn say_goodbye(tab: BrowserTab, person: Person, topic: Str = "Just stay a while") {
  cross_to(tab, person)
  tab.click(css(".topics .prompt", text: topic))
  tab.click(css(".actions .primary"))
}

pub fn walk_past(tab: BrowserTab, people: [Person]) {
  for person in people { say_goodbye(tab, person) }
}

pub fn post_and_begin_again(tab: BrowserTab) {
  tab.click(css(".actions .primary"))
  tab.click("Walk it again")
}

// An ending goes by its title in the atlas.
pub fn add_to_plan(tab: BrowserTab, people: [Person] = [], ending: Str? = none) {
  replan(tab, "Add to plan", people, ending)
}

pub fn remove_from_plan(tab: BrowserTab, people: [Person] = [], ending: Str? = none) {
  replan(tab, "Remove from plan", people, ending)
}

fn replan(tab: BrowserTab, verb: Str, people: [Person], ending: Str?) {
  for person in people { click_on_screen(tab, "Notebook", "{verb}: {person.called}") }
  if ending is some(title) { click_on_screen(tab, "Atlas", "{verb}: {title}") }
}

fn click_on_screen(tab: BrowserTab, screen: Str, button: Str) {
  tab.click(screen)
  tab.click(button)
  tab.click("Walk")
}

// As many people as one evening can put right, and an ending. It takes a full notebook.
pub fn make_long_plan(tab: BrowserTab) {
  people = [Person.mam, :tomas, :adler, :kasimir, :runa]
  add_to_plan(tab, people: people, ending: "A letter to Miss Adler")
}

// Two evenings that fill the notebook, as the page saved them before it had one.
pub fn save_from_before_the_notebook() -> Text {
  town = `"town":{"bridges":[{"one_end":3,"other_end":4},{"one_end":0,"other_end":2},`
    + `{"one_end":0,"other_end":1},{"one_end":0,"other_end":2},{"one_end":1,"other_end":2},`
    + `{"one_end":0,"other_end":1},{"one_end":0,"other_end":3}]}`
  [
    `{"by_town":[[1736,{"past":[{"walk":{`,
    `,"met":["kasimir","tomas","adler","runa","mam"],"stops":[1,0,2,0,3,4]},"stage":"posted",`
      + `"topics":[null,null,null,null,null],"letters":[{"to":"osip","subject":"tidings",`
      + `"postscript":""},{"to":"pia","subject":"tidings","postscript":""}]},{"walk":{`,
    `,"met":["osip","tomas","pia","kasimir","runa","mam"],"stops":[1,0,2,1,0,3,4]},`
      + `"stage":"posted","topics":[null,"watch",null,"drawing","pawnshop","boatyard"],`
      + `"letters":[{"to":"adler","subject":"tidings","postscript":""}]}],"tonight":{"walk":{`,
    `,"met":[],"stops":[1]},"stage":"choosing","topics":[],"letters":[]}}]],"latest":1736}`,
  ].join(town)
}

pub fn open_with_full_notebook(town: Int = 1736) -> BrowserTab {
  tab = open_tab("/?town={town}")
  tab.store(:local, "seven-bridges", save_from_before_the_notebook())
  tab.reload()
  tab
}
