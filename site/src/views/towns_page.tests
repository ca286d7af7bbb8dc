import test_tabs { css, open_tab }
import ../page_helpers { cross_first_way, say_goodbye, walk_past }

with test_tabs

test "each town keeps its own walk and its own atlas" {
  tab = open_tab("/")
  walk_past(tab, [:osip, :runa, :mam])
  tab.click("Towns")
  tab.click(css(".unvisited a:first-child"))
  expect tab.address() != "/?town=1736"
  expect tab.texts(css(".scene h2")) == ["Your steamer leaves at dawn"]
  tab.click("Atlas")
  expect tab.count(css(".found")) == 0
  tab.click("Towns")
  expect tab.texts(css(".visited small"))[0] == "1 of 10 endings found"
  tab.click(css(".visited b", text: "Lindenwick, no. 1736"))
  expect tab.texts(css(".scene h2")) == ["There are no more bridges"]
}

test "a later visit comes back to the town that was last walked in" {
  first = open_tab("/?town=5")
  cross_first_way(first)
  first.close()
  tab = open_tab("/")
  expect tab.address() == "/?town=5" and tab.count(css(".pin.beside")) == 1
}

test "a bridge that was picked in one town isn't picked in the next" {
  tab = open_tab("/")
  tab.click("Towns")
  tab.click(css(".unvisited a:first-child"))
  tab.click(css(".way:first-child"))
  tab.back()
  expect tab.texts(css(".caption"))
    == ["Choose someone on a lit bridge, to see what the crossing would cost."]
}

test "two tabs in different towns leave each other alone" {
  (one, other) = (open_tab("/"), open_tab("/?town=5"))
  cross_first_way(other)
  say_goodbye(one, :osip)
  expect one.texts(css(".district.here")) == ["Lantern Isle"]
  expect other.count(css(".pin.beside")) == 1 and other.address() == "/?town=5"
}
