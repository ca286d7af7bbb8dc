import test_tabs { css, open_tab }
import ../page_helpers { in_letter, post_and_begin_again, say_goodbye, walk_past }

with test_tabs

test "a plate opens on the latest walk to its ending, and keeps the earlier one's words" {
  tab = open_tab("/")
  say_goodbye(tab, :pia)
  say_goodbye(tab, :tomas, topic: "Unfold Pia’s drawing")
  say_goodbye(tab, :adler)
  tab.type("Postscript to Runa", "Feed the cat.")
  post_and_begin_again(tab)
  walk_past(tab, [:pia, :adler, :tomas])
  tab.click("Atlas")
  expect tab.texts(css(".found small")) == ["Coopers’ Yard · 2 walks"]
  tab.click(css(".found"))
  expect tab.texts(css(".goodbyes b")) == ["Pia", "Miss Adler", "Tomas"]
  expect tab.count(css(".postscript")) == 0
  latest_route = tab.attribute(css("dialog .ink"), "d")

  tab.click("Walk 1")
  expect tab.texts(css(".goodbyes b")) == ["Pia", "Tomas", "Miss Adler"]
  expect tab.texts(css(".goodbyes small"))
    == ["You stayed a while", "Pia’s drawing of the town", "You stayed a while"]
  expect tab.attribute(css("dialog .ink"), "d") != latest_route
  expect tab.texts(css("figcaption")) == ["3 goodbyes, 4 letters, 0 things put right"]
  expect tab.count(css("dialog .letter")) == 4
  expect tab.texts(css(in_letter(:runa, ".postscript"))) == ["P.S. Feed the cat."]
  tab.click(css("summary b", text: "Tomas"))
  expect tab.has_text(css("details[open]"), "black crayon scribble")
  tab.press("escape")
  expect tab.count(css("dialog")) == 0
}
