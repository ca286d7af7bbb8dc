// Steps that the page tests share. They play in Lindenwick, the first town, which is laid out so:
//
//   Ropewalk (home) to Lantern Isle     Osip and Kasimir
//   Ropewalk to Coopers’ Yard           Pia
//   Coopers’ Yard to Lantern Isle       Tomas and Miss Adler
//   Lantern Isle to Old Market          Runa
//   Old Market to Millgate              Mam
import test_tabs { BrowserTab, css, open_blank_tab }
import ./people { Person }
import ./storage_helpers { overwrite, save_from_before_the_notebook }

pub const laptop = (1280, 900)

// For a test that needs more than open_tab gives. `window` is the width and height, and a still tab
// asks for reduced motion.
pub fn open_town(
  town: Int = 1736,
  window: (Int, Int)? = none,
  has_touch: Bool = false,
  is_still: Bool = false,
  has_full_notebook: Bool = false,
) -> BrowserTab {
  tab = open_blank_tab()
  if window is some((across, down)) { tab.resize(across, down) }
  if has_touch { tab.add_touch_screen() }
  if is_still { tab.set_reduced_motion(true) }
  if has_full_notebook { overwrite(tab, :walks, save_from_before_the_notebook()) }
  tab.visit("/?town={town}")
  tab
}

pub fn cross_to(tab: BrowserTab, person: Person) {
  tab.click(css(".way b", text: person.called))
  tab.click(css(".actions .primary"))
}

// For a town whose layout the test doesn't know.
pub fn cross_first_way(tab: BrowserTab) {
  tab.click(css(".way:first-child"))
  tab.click(css(".actions .primary"))
}

pub fn say_goodbye(tab: BrowserTab, person: Person, topic: Str = "Just stay a while") {
  cross_to(tab, person)
  tab.click(css(".topics .prompt", text: topic))
  tab.click(css(".actions .primary"))
}

pub fn walk_past(tab: BrowserTab, people: [Person]) {
  for person in people { say_goodbye(tab, person) }
}

pub fn end_walk_early(tab: BrowserTab) {
  tab.click("End the walk here")
  tab.click("Sit down and write")
}

pub fn in_letter(to: Person, selector: Str) -> Text {
  "[aria-label='Letter to {to.called}'] {selector}"
}

pub fn post_and_begin_again(tab: BrowserTab) {
  tab.click(css(".actions .primary"))
  tab.click("Walk it again")
}
