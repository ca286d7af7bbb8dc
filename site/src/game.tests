import test_tabs { css, open_tab }
import ./page_helpers { cross_first_way, in_letter, say_goodbye, walk_past }
import ./storage_helpers { fall_behind, saved }

with test_tabs

test "the address chooses the town, and a bad one is ignored" {
  expect open_tab("/?town=5").attribute(css(".map"), "aria-label") == "Map of Haldenhaven"
  tab = open_tab(each("/", "/?town=0", "/?town=10000", "/?town=paris"), browser: "other")
  expect tab.attribute(css(".map"), "aria-label") == "Map of Lindenwick"
}

test "a later visit comes back to the town that was last walked in" {
  first = open_tab("/?town=5")
  cross_first_way(first)
  first.close()
  tab = open_tab("/")
  expect tab.address() == "/?town=5" and tab.count(css(".pin.beside")) == 1
}

test "two tabs in different towns leave each other alone" {
  (one, other) = (open_tab("/"), open_tab("/?town=5"))
  cross_first_way(other)
  say_goodbye(one, :osip)
  expect one.texts(css(".district.here")) == ["Lantern Isle"]
  expect other.count(css(".pin.beside")) == 1 and other.address() == "/?town=5"
}

test "two tabs share one walk, so neither can cross a bridge that the other has used" {
  (one, other) = (open_tab("/"), open_tab("/"))
  other.click(css("[data-way=osip]"))
  say_goodbye(one, :osip)
  expect other.is_disabled("Choose a bridge")
  say_goodbye(other, :kasimir)
  expect one.texts(css(".way b")) == ["Pia"]
}

test "a tab that has fallen behind doesn't cross at a cost that it never showed" {
  tab = open_tab("/")
  walk_past(tab, [:osip, :tomas, :adler])
  fall_behind(tab, none)
  tab.click(css("[data-way=kasimir]"))
  expect tab.texts(css(".caption"))
    == ["Crossing Laundry Bridge to Kasimir would put nobody out of reach."]
  tab.click("Cross Laundry Bridge")
  expect tab.texts(css(".scene h2")) == ["Which way now?"]
}

test "a tab that has fallen behind doesn't erase a postscript that it never showed" {
  tab = open_tab("/")
  walk_past(tab, [:osip, :runa, :mam])
  unwritten = saved(tab, :walks)
  tab.type("Postscript to Pia", "Mind the stairs.")
  fall_behind(tab, unwritten)
  tab.click(css(in_letter(:pia, ".subject"), text: "Remember"))
  expect tab.value("Postscript to Pia") == "Mind the stairs."
}
