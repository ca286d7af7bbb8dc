import test_tabs { BrowserTab, css, open_tab }
import ./page_helpers { cross_to, walk_past }

with test_tabs

fn dismiss_notices(tab: BrowserTab) {
  while tab.is_visible("Dismiss") { tab.click("Dismiss") }
}

fn warns_of_saving(tab: BrowserTab) -> Bool {
  tab.texts(css("[role=alert]")).any(notice => notice.contains("saved"))
}

test "an evening that follows a failed save is either kept, or said not to be" {
  has_second_tab = each(true, false)
  tab = open_tab("/?town=1736")
  tab.set_storage_full(true)
  cross_to(tab, "Osip")
  expect warns_of_saving(tab)
  dismiss_notices(tab)
  tab.set_storage_full(false)
  if has_second_tab { cross_to(open_tab("/?town=2"), "Mam") }
  tab.click("Just stay a while")
  tab.click(css(".actions .primary"))
  walk_past(tab, ["Runa", "Mam"])
  tab.click("Post all 4 letters")
  expect warns_of_saving(tab) == has_second_tab
  tab.reload()
  tab.click("Atlas")
  expect tab.count(css(".found")) == (if has_second_tab { 0 } else { 1 })
  if has_second_tab {
    expect open_tab("/?town=2").texts(css(".scene h2")) == ["Mam"]
  }
}
