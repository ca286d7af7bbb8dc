// What the player sees when a move or a plan can't be saved.
import test_tabs { BrowserTab, css, open_tab }
import ../page_helpers { cross_to, laptop, open_town, walk_past }
import ../plan_helpers { add_to_plan }

with test_tabs

fn dismiss_notices(tab: BrowserTab) {
  while tab.is_visible("Dismiss") { tab.click("Dismiss") }
}

fn warns_of_saving(tab: BrowserTab) -> Bool {
  tab.texts(css("[role=alert]")).any(notice => notice.contains("saved"))
}

test "the walk goes on when nothing can be saved" {
  tab = open_tab("/")
  tab.set_storage_full(true)
  walk_past(tab, [:osip, :runa, :mam])
  expect tab.count(css(".letter")) == 4
}

test "an evening that follows a failed save is either kept, or said not to be" {
  has_second_tab = each(true, false)
  tab = open_tab("/?town=1736")
  tab.set_storage_full(true)
  cross_to(tab, :osip)
  expect warns_of_saving(tab)
  dismiss_notices(tab)
  tab.set_storage_full(false)
  if has_second_tab { cross_to(open_tab("/?town=2"), :mam) }
  tab.click("Just stay a while")
  tab.click(css(".actions .primary"))
  walk_past(tab, [:runa, :mam])
  tab.click("Post all 4 letters")
  expect warns_of_saving(tab) == has_second_tab
  tab.reload()
  tab.click("Atlas")
  expect tab.count(css(".found")) == (if has_second_tab { 0 } else { 1 })
  if has_second_tab {
    expect open_tab("/?town=2").texts(css(".scene h2")) == ["Mam"]
  }
}

type Deed = move | replan

fn perform(tab: BrowserTab, deed: Deed) {
  match deed {
    :move => {
      if tab.count(css(".way")) > 0 { tab.click(css(".way:first-child")) }
      tab.click(css(".actions .primary, .topics .option:last-child"))
    }
    :replan => {
      tab.click("Atlas")
      tab.click(css(".leaf:nth-child({tab.count(css(".leaf:first-child .chosen")) + 1}) .replan"))
      tab.click("Walk")
    }
  }
}

// The walk and the plan, as the panel shows them.
fn progress_in(tab: BrowserTab) -> List<Text> { tab.texts(css(".paper")) }

fn would_survive_reload(tab: BrowserTab) -> Bool {
  fresh = open_tab(tab.address())
  is_same = progress_in(fresh) == progress_in(tab)
  fresh.close()
  is_same
}

test "a tab warns just while a reload would lose something, and never erases another's save" {
  set_time_limit(120s)
  (unsaved, next) = (each(Deed.all), each(Deed.all))
  elsewhere: Deed? = each(none, some(Deed.move), some(Deed.replan))
  (tab, other) = (open_tab("/?town=1736"), open_tab("/?town=2"))
  tab.set_storage_full(true)
  perform(tab, unsaved)
  expect warns_of_saving(tab) and not would_survive_reload(tab)
  dismiss_notices(tab)
  tab.set_storage_full(false)
  if elsewhere is some(deed) { perform(other, deed) }
  tab.set_storage_full(each(true, false))
  perform(tab, next)
  expect warns_of_saving(tab) != would_survive_reload(tab)
  expect would_survive_reload(other) and not warns_of_saving(other)
}

test "an addition that's refused doesn't end the warning of an unsaved plan" {
  tab = open_town(has_full_notebook: true)
  tab.set_storage_full(true)
  add_to_plan(tab, people: [:tomas], ending: "A letter to Tomas")
  if each(false, true) {
    tab.set_storage_full(false)
    perform(open_tab("/?town=2"), :replan)
  }

  add_to_plan(tab, people: [:osip])
  expect tab.is_visible("No evening in this town can do all of that")
  expect tab.texts(css(".unsaved b")) == ["Not saved: your latest plan."]
}

test "on a phone, the warning shows whole and takes no room from the evening" {
  set_time_limit(120s)
  tab = open_tab("/")
  (across, down) = each((360, 640), (640, 360), (844, 390))
  tab.resize(across, down)
  room = tab.bounding_box(css(".evening"))
  tab.set_storage_full(true)
  cross_to(tab, :osip)
  expect tab.texts(css(".unsaved b")) == ["Not saved: your latest moves."]
  perform(tab, :replan)
  expect tab.texts(css(".unsaved b")) == ["Not saved: your latest moves and plan."]
  expect tab.bounding_box(css(".evening")) == room
  expect not tab.overflows_horizontally(css("html, .unsaved"))
}

test "the warning gives its reason if there's room, and goes once a save works" {
  set_time_limit(120s)
  tab = open_town(window: laptop)
  tab.set_storage_full(true)
  cross_to(tab, :osip)
  expect tab.texts(css(".unsaved"))
    == ["Not saved: your latest moves. Storage is full or blocked, or another tab has saved since."]
  expect tab.count(css("h1.sr-only")) == 1
  tab.resize(360, 640)
  expect tab.texts(css(".unsaved")) == ["Not saved: your latest moves."]
  tab.set_storage_full(false)
  tab.click("Just stay a while")
  expect tab.count(css(".unsaved")) == 0
  expect tab.texts(css("h1:not(.sr-only)")) == ["Seven Bridges, Last Evening"]
}
