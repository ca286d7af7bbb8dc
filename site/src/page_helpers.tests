// Steps that the page tests share. They play in Lindenwick, the first town, which is laid out so:
//
//   Ropewalk (home) to Lantern Isle     Osip and Kasimir
//   Ropewalk to Coopers’ Yard           Pia
//   Coopers’ Yard to Lantern Isle       Tomas and Miss Adler
//   Lantern Isle to Old Market          Runa
//   Old Market to Millgate              Mam
import test_tabs { BrowserTab, css }

pub fn cross_to(tab: BrowserTab, name: Str) {
  tab.click(css(".way b", text: name))
  tab.click(css(".actions .primary"))
}

pub fn say_goodbye(tab: BrowserTab, name: Str, topic: Str = "Just stay a while") {
  cross_to(tab, name)
  tab.click(css(".topics .option", text: topic))
  tab.click(css(".actions .primary"))
}

pub fn walk_past(tab: BrowserTab, names: [Str]) {
  for name in names { say_goodbye(tab, name) }
}

pub fn post_and_begin_again(tab: BrowserTab) {
  tab.click(css(".actions .primary"))
  tab.click("Walk it again")
}
