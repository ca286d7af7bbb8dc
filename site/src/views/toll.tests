import test_tabs { css, open_tab }
import ../layout_helpers { boxes_of, expect_clear_tolls }
import ../map/crowd { Scale }
import ../page_helpers { open_town, say_goodbye, walk_past }

with test_tabs

test "the map shows who each crossing would cost, before anything is chosen" {
  tab = open_tab("/")
  say_goodbye(tab, :osip)
  expect tab.attribute(css(".toll"), "aria-label")
    == "Crossing to Runa loses Tomas, Miss Adler, Pia and Kasimir"
  expect tab.count(css(".toll .portrait")) == 4
  for person in [Person.tomas, :adler, :pia, :kasimir] {
    expect tab.count(css(".toll [data-person={person.name}]")) == 1
  }

  expect tab.texts(css(".cost")) == [
    "Puts nobody out of reach",
    "Puts nobody out of reach",
    "Puts nobody out of reach",
    "Puts Tomas, Miss Adler, Pia and Kasimir out of reach",
  ]
}

test "on a phone, the tolls that covered Miss Adler and lay under Mam are left off" {
  set_time_limit(120s)
  tab = open_town(town: 2273, window: (360, 640), is_still: true)
  walk_past(tab, [:osip, :runa, :kasimir])
  tab.click(css("[data-way=mam]"))
  expect boxes_of(tab, ".toll") == [] and tab.count(css(".cost.dear")) == 2
  tab.resize(1280, 800)
  expect boxes_of(tab, ".toll").size == 2
}

test "on a phone, a toll that has room is still shown" {
  set_time_limit(120s)
  tab = open_town(window: (360, 640), is_still: true)
  walk_past(tab, [:osip])
  expect boxes_of(tab, ".toll").size == 1
}

// A toll is at its most cramped just as it appears. In a wide window, the height sets the scale.
test "a toll is clear at each width from which it may be shown" {
  set_time_limit(5m)
  (town, first) = each((1736, Person.osip), (2, Person.kasimir))
  tab = open_town(town: town, is_still: true)
  walk_past(tab, [first])
  for scale in Scale.all {
    tab.resize(1280, 134 + (scale.pixels * 0.8).round().to_int_clamped(0, 1000))
    expect tab.bounding_box(css(".sheet")).width.floor() == scale.pixels
    for i in 0..tab.count(css(".way")) {
      tab.press_in(css(".way:nth-child({i + 1})"), "enter")
      expect_clear_tolls(tab)
    }
  }

  expect boxes_of(tab, ".toll").size > 0
}
