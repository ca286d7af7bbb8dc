import test_tabs { css, open_tab }

with test_tabs

test "the address chooses the town, and a bad one is ignored" {
  expect open_tab("/?town=5").attribute(css(".map"), "aria-label") == "Map of Haldenhaven"
  tab = open_tab(each("/", "/?town=0", "/?town=10000", "/?town=paris"), browser: "other")
  expect tab.attribute(css(".map"), "aria-label") == "Map of Lindenwick"
}

test "seven people wait on the map, and those next to home are lit" {
  tab = open_tab("/")
  expect tab.count(css(".bridge")) == 7 and tab.count(css(".pin")) == 7
  expect tab.texts(css(".district.here")) == ["Ropewalk"]
  expect tab.texts(css(".pin.next .name")) == ["Osip", "Pia", "Kasimir"]
}

test "a crossing takes two steps, and Escape takes back the first" {
  tab = open_tab("/")
  expect tab.texts(css(".way .route")) == [
    "Herring Bridge to Lantern Isle",
    "Smiths’ Bridge to Coopers’ Yard",
    "Laundry Bridge to Lantern Isle",
  ]
  tab.click(css("[data-way=pia]"))
  expect tab.is_visible("Cross Smiths’ Bridge")
  tab.press("escape")
  expect tab.is_disabled("Choose a bridge")
  tab.click(css("[data-way=osip]"))
  tab.click("Cross Herring Bridge")
  expect tab.texts(css(".pin.beside .name")) == ["Osip"]
}

test "a bridge that's further on can't be crossed, however often it's clicked" {
  tab = open_tab("/")
  tab.click(css(".pin", text: "Mam"))
  tab.click(css(".pin", text: "Mam"))
  expect tab.texts(css(".caption")) == ["Mam, your mother, is waiting on Crooked Bridge."]
  expect tab.is_disabled("Choose a bridge") and tab.count(css(".pin.beside")) == 0
}
