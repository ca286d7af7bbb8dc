// What the player sees when the saved walks are damaged. walks.tests tries the reader by itself.
import json
import test_tabs { BrowserTab, css, open_tab }
import ../helpers { two_towns }
import ../page_helpers {
  cross_first_way, cross_to, laptop, open_town, post_and_begin_again, say_goodbye, walk_past,
}
import ../storage_helpers { copy_of_walks, overwrite, reload_with, reload_with_damage, saved }

with test_tabs

const warning = "Some of your saved walks couldn’t be read"

test "a damaged save gives a fresh evening" {
  tab = open_tab("/")
  walk_past(tab, [:osip, :kasimir])
  reload_with(tab, :walks, each("[", saved(tab, :walks).replace("kasimir", "osip")))
  expect tab.texts(css(".scene h2")) == ["Your steamer leaves at dawn"]
  say_goodbye(tab, :pia)
}

test "the player is told when a damaged save has cost them a walk" {
  tab = open_tab("/")
  walk_past(tab, [:osip, :runa, :mam])
  overwrite(tab, :walks, saved(tab, :walks).replace("runa", "rune"))
  if each(true, false) { tab.reload() }
  expect tab.has_text(css("body"), warning)
}

test "a damaged evening in one town leaves another's atlas, and the damaged text is kept" {
  tab = open_tab("/")
  walk_past(tab, [:osip, :runa, :mam])
  tab.visit("/?town=2")
  cross_first_way(tab)
  damaged = saved(tab, :walks).replace("greeting", "posted")
  reload_with(tab, :walks, damaged)
  expect tab.texts(css(".scene h2")) == ["Your steamer leaves at dawn"]

  // The next move writes the save anew, and mustn't lose the other town then either.
  cross_first_way(tab)
  tab.visit("/?town=1736")
  tab.click("Atlas")
  expect tab.texts(css(".figures dd")) == ["1 of 10", "1", "0 of 5"]
  expect copy_of_walks(tab, "replaced") == damaged
}

test "a quote that's lost early in the walks loses the later towns too" {
  tab = open_town(window: laptop)
  walk_past(tab, [:osip, :runa, :mam])
  tab.visit("/?town=2")
  cross_to(tab, :mam)
  (before, after) = saved(tab, :walks).cut_text(`osip"`)
  reload_with(tab, :walks, before + "osip" + (after else panic("Osip was met")))
  expect tab.has_text(css("body"), warning)
  expect tab.texts(css(".scene h2")) == ["Your steamer leaves at dawn"]
  tab.visit("/?town=1736")
  expect tab.texts(css(".scene h2")) == ["Your steamer leaves at dawn"]
}

test "when damage loses an evening, the next move keeps a copy of the text" {
  text = json.encode(two_towns())
  damaged = each(
    "[",
    "{text[..text.size / 2]}",
    text.replace(`"tonight":`, `"tonight"?`),
    text.replace("past", "pest"),
    text.replace("kasimir", "nobody"),
    text.replace(`,"postscript":""`, ""),
  )
  tab = open_tab("/?town=5")
  reload_with(tab, :walks, damaged)
  cross_first_way(tab)
  expect saved(tab, :walks) != damaged
  expect ["unread", "replaced"].any(name => copy_of_walks(tab, name) == damaged)
}

// Each name and word in a save, in its quotes.
fn words_in(text: Str) -> List<Text> {
  pieces = text.split('"').list()
  words = Set.of(List.filled_by(pieces.size / 2, i => "\"{pieces[2 * i + 1]}\""))
  words.keys().filter(word => word != `""`)
}

test "whichever word of a save is damaged, the page says so" {
  set_time_limit(120s)
  text = json.encode(two_towns())
  tab = open_tab("/")
  reload_with(tab, :walks, text)
  expect not tab.has_text(css("body"), warning)
  misspelled = words_in(text).map(word => text.replace(word, word.upper_ascii()))
  for damaged in misspelled + ["[", "7", text[..text.size / 2]] {
    reload_with(tab, :walks, damaged)
    expect tab.has_text(css("body"), warning)
  }

  // The next move writes a sound save, and then there's nothing more to say.
  cross_to(tab, :osip)
  tab.reload()
  expect not tab.has_text(css("body"), warning)
}

fn post_the_ticket(tab: BrowserTab, postscript: Str) {
  walk_past(tab, [:osip, :tomas, :pia, :kasimir, :runa, :mam])
  tab.click(css(".subject", showing: "Pass on"))
  tab.type("Postscript to Miss Adler", postscript)
  post_and_begin_again(tab)
}

// All that each walk in the atlas shows, once it's opened.
fn recollections(tab: BrowserTab) -> List<Text> {
  tab.click("Atlas")
  var shown = List<Text>()
  for title in tab.texts(css(".found b")) {
    tab.click(css(".found b", text: title))
    shown.push(tab.texts(css(".recollection > :is(header, .spread, .letter)")).join(" "))
    tab.click("Close")
  }

  shown
}

test "a damaged letter doesn't come back changed" {
  (part, damage) = each((`cat"`, "cat"), (`"subject"`, `"ubject"`), (`"postscript"`, `"ostscript"`))
  tab = open_tab("/")
  post_the_ticket(tab, "Feed the cat")
  expect recollections(tab).size == 1
  reload_with_damage(tab, part, damage)
  expect tab.has_text(css("body"), warning)
  expect recollections(tab) == []
}

test "a postscript that looks like an evening's end outlasts damage to a later one" {
  tab = open_tab("/")
  post_the_ticket(tab, `Mind the "]}" stairs`)
  walk_past(tab, [:osip, :runa, :mam])
  tab.type("Postscript to Pia", "Feed the cat")
  post_and_begin_again(tab)
  tab.reload()
  expect not tab.has_text(css("body"), warning)
  posted = recollections(tab)
  expect posted.size == 2
  expect posted[0].ends_with(`P.S. Mind the "]}" stairs`)
    and posted[1].contains("P.S. Feed the cat ")
  reload_with_damage(tab, `cat"`, "cat")
  expect tab.has_text(css("body"), warning)
  expect recollections(tab) == [posted[0]]
}
