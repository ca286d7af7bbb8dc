import test_tabs { css, open_tab }

with test_tabs

test "the address chooses the town, and a bad one is ignored" {
  expect open_tab("/?town=5").attribute(css(".map"), "aria-label") == "Map of Haldenhaven"
  tab = open_tab(each("/", "/?town=0", "/?town=10000", "/?town=paris"), browser: "other")
  expect tab.attribute(css(".map"), "aria-label") == "Map of Lindenwick"
}
