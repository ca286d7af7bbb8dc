import test_tabs { css, open_tab }
import ../page_helpers { laptop, open_town, say_goodbye, walk_past }

with test_tabs

test "once the letters are posted the steamer has gone, and the atlas has the evening" {
  tab = open_town(window: laptop)
  walk_past(tab, [:osip, :runa, :mam])
  tab.click("Pass on: Father’s watch")
  expect tab.count(css(".walker")) == 1
  tab.click("Post all 4 letters")
  expect tab.texts(css(".tally")) == ["3 goodbyes, 4 letters, 1 thing put right"]
  expect tab.texts(css(".caption")) == ["Dawn in Lindenwick. The steamer has gone."]
  expect tab.count(css(".walker")) == 0
  tab.click("Open the atlas")
  expect tab.texts(css("[role=tab][aria-selected=true]")) == ["Atlas"]
  expect tab.texts(css(".figures dd")) == ["1 of 10", "1", "1 of 5"]
  tab.click("Walk")
  expect tab.texts(css(".scene h2")) == ["Word comes from Lindenwick"]
}

test "the spring's news follows from what was said and what was posted" {
  tab = open_tab("/")
  walk_past(tab, [:osip, :kasimir, :pia])
  say_goodbye(tab, :adler, topic: "Show Father’s watch")
  say_goodbye(tab, :runa, topic: "Tell how your fare was paid")
  say_goodbye(tab, :mam)
  tab.click("Pass on: Father’s watch")
  tab.click("Post the letter")
  expect tab.texts(css(".tally")) == ["6 goodbyes, 1 letter, 2 things put right"]
  expect tab.texts(css(".fates b"))
    == ["Osip", "Kasimir", "Pia", "Miss Adler", "Runa", "Mam", "Tomas"]
  expect tab.texts(css(".put-right b")) == ["Runa", "Tomas"]
  expect tab.has_text(css(".fates"), "She keeps tea in the tin now.")
  expect tab.has_text(css(".fates"), "She is at the laundry now.")
}
