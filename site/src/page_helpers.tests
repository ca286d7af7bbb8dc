// Steps that the page tests share. They play in Lindenwick, the first town, which is laid out so:
//
//   Ropewalk (home) to Lantern Isle     Osip and Kasimir
//   Ropewalk to Coopers’ Yard           Pia
//   Coopers’ Yard to Lantern Isle       Tomas and Miss Adler
//   Lantern Isle to Old Market          Runa
//   Old Market to Millgate              Mam
import test_tabs { BrowserTab, css, open_tab }

pub fn cross_to(tab: BrowserTab, name: Str) {
  tab.click(css(".way b", text: name))
  tab.click(css(".actions .primary"))
}

pub fn say_goodbye(tab: BrowserTab, name: Str, topic: Str = "Just stay a while") {
  cross_to(tab, name)
  tab.click(css(".topics .prompt", text: topic))
  tab.click(css(".actions .primary"))
}

pub fn walk_past(tab: BrowserTab, names: [Str]) {
  for name in names { say_goodbye(tab, name) }
}

pub fn post_and_begin_again(tab: BrowserTab) {
  tab.click(css(".actions .primary"))
  tab.click("Walk it again")
}

// Each is a person's name or an ending's title.
pub fn add_to_plan(tab: BrowserTab, names: [Str]) {
  for name in names { replan(tab, "Add to plan", name) }
}

pub fn remove_from_plan(tab: BrowserTab, name: Str) { replan(tab, "Remove from plan", name) }

fn replan(tab: BrowserTab, verb: Str, name: Str) {
  tab.click(if name.contains(" to ") { "Atlas" } else { "Notebook" })
  tab.click("{verb}: {name}")
  tab.click("Walk")
}

// Two evenings that fill the notebook, as the page saved them before it had one.
pub fn save_from_before_the_notebook() -> Text {
  town = `"town":{"bridges":[{"one_end":3,"other_end":4},{"one_end":0,"other_end":2},`
    + `{"one_end":0,"other_end":1},{"one_end":0,"other_end":2},{"one_end":1,"other_end":2},`
    + `{"one_end":0,"other_end":1},{"one_end":0,"other_end":3}]}`
  [
    `{"by_town":[[1736,{"past":[{"walk":{`,
    `,"met":["kasimir","tomas","adler","runa","mam"],"stops":[1,0,2,0,3,4]},"stage":"posted",`
      + `"topics":[null,null,null,null,null],"letters":[{"to":"osip","subject":"tidings",`
      + `"postscript":""},{"to":"pia","subject":"tidings","postscript":""}]},{"walk":{`,
    `,"met":["osip","tomas","pia","kasimir","runa","mam"],"stops":[1,0,2,1,0,3,4]},`
      + `"stage":"posted","topics":[null,"watch",null,"drawing","pawnshop","boatyard"],`
      + `"letters":[{"to":"adler","subject":"tidings","postscript":""}]}],"tonight":{"walk":{`,
    `,"met":[],"stops":[1]},"stage":"choosing","topics":[],"letters":[]}}]],"latest":1736}`,
  ].join(town)
}

pub fn open_with_full_notebook(town: Int = 1736) -> BrowserTab {
  tab = open_tab("/?town={town}")
  tab.store(:local, "seven-bridges", save_from_before_the_notebook())
  tab.reload()
  tab
}
