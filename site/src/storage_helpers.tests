// What the page keeps in the browser's storage. The keys are spelled out again here, so that the
// tests fail if the page stops looking where players' saves are.
import test_tabs { BrowserTab }

pub table Save | key: Str {
  walks        | "seven-bridges"
  plans        | "seven-bridges-plans"
}

pub fn has_saved(tab: BrowserTab, save: Save) -> Bool { tab.stored(:local, save.key) is not none }

pub fn saved(tab: BrowserTab, save: Save) -> Text {
  tab.stored(:local, save.key) else panic("the {save.name} were saved")
}

// The page hears this as another tab's doing.
pub fn overwrite(tab: BrowserTab, save: Save, text: Str?) { tab.store(:local, save.key, text) }

pub fn reload_with(tab: BrowserTab, save: Save, text: Str) {
  overwrite(tab, save, text)
  tab.reload()
}

pub fn reload_with_damage(tab: BrowserTab, part: Str, damage: Str) {
  reload_with(tab, :walks, saved(tab, :walks).replace(part, damage))
}

// The copy that's kept of walks that were damaged, under a name such as "replaced".
pub fn copy_of_walks(tab: BrowserTab, name: Str) -> Text? {
  tab.stored(:local, "{Save.walks.key}.{name}")
}

// Puts the tab back on some earlier walks and no plans, and then brings in the later saves without
// telling it.
pub fn fall_behind(tab: BrowserTab, earlier_walks: Str?) {
  later = Save.all.map(save => (save, tab.stored(:local, save.key)))
  overwrite(tab, :walks, earlier_walks)
  overwrite(tab, :plans, none)
  for (save, text) in later { tab.store(:local, save.key, text, is_heard: false) }
}

// Two evenings that fill the notebook, as the page saved them before it had one.
pub fn save_from_before_the_notebook() -> Text {
  town = `"town":{"bridges":[{"one_end":3,"other_end":4},{"one_end":0,"other_end":2},`
    + `{"one_end":0,"other_end":1},{"one_end":0,"other_end":2},{"one_end":1,"other_end":2},`
    + `{"one_end":0,"other_end":1},{"one_end":0,"other_end":3}]}`
  [
    `{"by_town":[[1736,{"past":[{"walk":{`,
    `,"met":["kasimir","tomas","adler","runa","mam"],"stops":[1,0,2,0,3,4]},"stage":"posted",`
      + `"topics":[null,null,null,null,null],"letters":[{"to":"osip","subject":"tidings",`
      + `"postscript":""},{"to":"pia","subject":"tidings","postscript":""}]},{"walk":{`,
    `,"met":["osip","tomas","pia","kasimir","runa","mam"],"stops":[1,0,2,1,0,3,4]},`
      + `"stage":"posted","topics":[null,"watch",null,"drawing","pawnshop","boatyard"],`
      + `"letters":[{"to":"adler","subject":"tidings","postscript":""}]}],"tonight":{"walk":{`,
    `,"met":[],"stops":[1]},"stage":"choosing","topics":[],"letters":[]}}]],"latest":1736}`,
  ].join(town)
}
