import test_tabs { css, open_tab }
import ../helpers { secrets_in }
import ../layout_helpers { boxes_of }
import ../page_helpers { cross_to, laptop, open_town, post_and_begin_again, say_goodbye, walk_past }

with test_tabs

test "the first goodbye has nothing to bring up, and leaves a keepsake" {
  tab = open_tab("/")
  cross_to(tab, :osip)
  expect tab.texts(css(".scene h2")) == ["Osip"] and tab.is_focused(css(".scene h2"))
  expect tab.texts(css(".prompt")) == ["Just stay a while"]
  expect tab.count(css(".pockets li")) == 0 and secrets_in(tab.screen()) == []
  tab.click("Just stay a while")
  expect tab.texts(css(".received b")) == ["Father’s watch"]
  expect tab.texts(css(".pockets li")) == ["Father’s watch"]
  expect secrets_in(tab.screen()) == [:watch]
  tab.click("Walk on to Lantern Isle")
  expect tab.texts(css(".scene .eyebrow")) == ["Seven o’clock · Lantern Isle"]
}

test "what was gathered earlier can be brought up, and the right thing puts something right" {
  tab = open_tab("/")
  walk_past(tab, [:osip, :kasimir, :pia])
  cross_to(tab, :tomas)
  expect tab.texts(css(".prompt")) == [
    "Show Father’s watch",
    "Tell how your fare was paid",
    "Unfold Pia’s drawing",
    "Just stay a while",
  ]
  tab.click("Show Father’s watch")
  expect tab.has_text(css(".reply"), "He timed me")
  expect tab.is_visible("You have put something right.")
  tab.click("Walk on to Lantern Isle")
  cross_to(tab, :adler)
  tab.click("Show Father’s watch")
  expect tab.has_text(css(".reply"), "I confiscated this")
  expect not tab.is_visible("You have put something right.")
}

test "a reload comes back to the same moment" {
  tab = open_tab("/")
  say_goodbye(tab, :osip)
  cross_to(tab, :tomas)
  tab.click("Show Father’s watch")
  tab.reload()
  expect tab.has_text(css(".reply"), "He timed me")
  expect tab.texts(css(".pockets li")) == ["Father’s watch", "Tomas is staying"]
}

test "a later walk marks what was said to this person before, but starts with empty pockets" {
  tab = open_tab("/")
  say_goodbye(tab, :osip)
  say_goodbye(tab, :runa, topic: "Show Father’s watch")
  say_goodbye(tab, :mam, topic: "Show Runa’s ticket")
  post_and_begin_again(tab)
  expect tab.count(css(".pockets li")) == 0 and secrets_in(tab.screen()) == []
  walk_past(tab, [:osip, :runa])
  cross_to(tab, :mam)
  expect tab.texts(css(".option:has(.repeat) .prompt")) == ["Show Runa’s ticket"]
}

test "on a bridge the caption gives the hour or the company, and a gift is a keepsake or news" {
  tab = open_town(window: laptop)
  cross_to(tab, :osip)
  expect tab.texts(css(".caption")) == ["Seven o’clock in Lindenwick."]
  tab.click(css(".head [data-person=osip]"))
  expect tab.texts(css(".caption")) == ["You are with Osip on Herring Bridge."]
  tab.click("Just stay a while")
  expect tab.texts(css(".received :is(.eyebrow, b)")) == ["A keepsake", "Father’s watch"]
  tab.click("Walk on to Lantern Isle")
  cross_to(tab, :tomas)
  tab.click("Just stay a while")
  expect tab.texts(css(".received :is(.eyebrow, b)")) == ["News", "Tomas is staying"]
}

test "on a phone, all that you carry shows while a way is picked" {
  set_time_limit(120s)
  tab = open_town(town: 2273, window: (360, 640), is_still: true)
  walk_past(tab, [:osip, :runa, :kasimir])
  tab.click(css("[data-way=mam]"))
  expect tab.is_visible("You carry") and not tab.overflows_horizontally(css("html"))
  expect tab.texts(css(".pockets li"))
    == ["Father’s watch", "Runa’s unused ticket", "Kasimir pawned his fiddle"]
  expect boxes_of(tab, ".pockets li").all(gift => gift.y + gift.height <= 640.0)
}
