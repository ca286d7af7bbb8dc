import test_tabs { css, open_tab }

with test_tabs

test "the address chooses the town, and a bad one is ignored" {
  expect open_tab("/?town=5").attribute(css(".map"), "aria-label") == "Map of Haldenhaven"
  tab = open_tab(each("/", "/?town=0", "/?town=10000", "/?town=paris"), browser: "other")
  expect tab.attribute(css(".map"), "aria-label") == "Map of Lindenwick"
}

test "seven people wait on the map, and those next to home are lit" {
  tab = open_tab("/")
  expect tab.count(css(".bridge")) == 7 and tab.count(css(".pin")) == 7
  expect tab.texts(css(".district.here")) == ["Ropewalk"]
  expect tab.texts(css(".pin.next .name")) == ["Osip", "Pia", "Kasimir"]
}
