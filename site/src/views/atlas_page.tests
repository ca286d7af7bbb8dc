import test_tabs { BrowserTab, css, open_tab }
import ../map/chart { Chart }
import ../map/point { path_through }
import ../map/streets
import ../page_helpers { end_walk_early, in_letter, post_and_begin_again, say_goodbye, walk_past }
import ../people { Person }

with test_tabs

fn figures(tab: BrowserTab) -> List<Text> { tab.texts(css(".figures dd")) }

// By hand: eight sets of bridges lead from home to Lantern Isle and so on to Millgate, and two get
// stuck in Coopers’ Yard. Osip, Tomas, Pia, Kasimir, Runa, Mam and a letter put five things right.
test "an empty atlas lists the endings that there are to find" {
  tab = open_tab("/")
  tab.click("Atlas")
  expect figures(tab) == ["0 of 10", "0", "0 of 5"]
  expect tab.texts(css(".unfound b")) == [
    "A letter to Tomas",
    "A letter to Miss Adler",
    "Letters to Mam and Runa",
    "Letters to Osip and Pia",
    "Letters to Pia and Kasimir",
    "Letters to Tomas, Osip and Kasimir",
    "Letters to Osip, Miss Adler and Kasimir",
    "Letters to Mam, Osip, Kasimir and Runa",
    "Letters to Tomas, Osip, Miss Adler and Pia",
    "Letters to Tomas, Miss Adler, Pia and Kasimir",
  ]
}

test "the atlas records each walk under its ending, and keeps them after a reload" {
  tab = open_tab("/")
  walk_past(tab, [:osip, :runa, :mam])
  post_and_begin_again(tab)
  say_goodbye(tab, :kasimir)
  say_goodbye(tab, :runa, topic: "Tell how your fare was paid")
  say_goodbye(tab, :mam)
  post_and_begin_again(tab)
  walk_past(tab, [:pia, :tomas, :runa, :mam])
  tab.reload()
  tab.click("Atlas")
  expect figures(tab) == ["3 of 10", "3", "1 of 5"]
  expect tab.texts(css(".found b")) == [
    "Letters to Osip, Miss Adler and Kasimir",
    "Letters to Tomas, Osip, Miss Adler and Pia",
    "Letters to Tomas, Miss Adler, Pia and Kasimir",
  ]
  expect tab.texts(css(".found small"))
    == ["Millgate · 1 walk", "Millgate · 1 walk", "Millgate · 1 walk"]
  expect tab.count(css(".found .ink")) == 3 and tab.count(css(".found .missed")) == 11
}

test "a walk that's cut short is recorded, but finds no ending" {
  tab = open_tab("/")
  say_goodbye(tab, :pia)
  tab.click("Atlas")
  expect figures(tab) == ["0 of 10", "0", "0 of 5"]
  tab.click("Walk")
  end_walk_early(tab)
  tab.click("Atlas")
  expect figures(tab) == ["0 of 10", "1", "0 of 5"]
  expect tab.texts(css(".cut-short b"))
    == ["Letters to Mam, Tomas, Osip, Miss Adler, Kasimir and Runa"]
  expect tab.texts(css(".cut-short small")) == ["Coopers’ Yard · 1 walk"]
}

test "the most put right is that of the best single evening, even one that was cut short" {
  tab = open_tab("/")
  say_goodbye(tab, :kasimir)
  say_goodbye(tab, :runa, topic: "Tell how your fare was paid")
  say_goodbye(tab, :mam)
  post_and_begin_again(tab)
  say_goodbye(tab, :pia)
  say_goodbye(tab, :tomas)
  say_goodbye(tab, :kasimir, topic: "Unfold Pia’s drawing")
  end_walk_early(tab)
  tab.click(css(in_letter(:mam, ".subject"), text: "Pass on: Tomas is staying"))
  post_and_begin_again(tab)
  tab.click("Atlas")
  expect figures(tab) == ["1 of 10", "2", "2 of 5"]

  // An old walk is marked by what it put right, whatever has happened since.
  tab.click(css(".cut-short .found"))
  expect tab.texts(css(".goodbyes .mended")) == ["Kasimir"]
}

test "a plate draws the route, the bridge that was left and the last stop" {
  chart = Chart(1736)
  route: List<Person> = [:osip, :kasimir, :pia, :tomas, :runa, :mam]
  var walk = chart.layout.start
  for person in route { walk = walk.across(person) else panic("the route is open") }
  tab = open_tab("/")
  walk_past(tab, route)
  tab.click("Atlas")
  (from, to) = streets.deck(chart, :adler)
  millgate = streets.square(chart, 4)
  expect tab.attribute(css(".found .ink"), "d") == path_through(streets.route(chart, walk))
  expect tab.attribute(css(".found .missed"), "d") == path_through([from, to])
  expect tab.attribute(css(".found .last-stop"), "cx")?.to_float()?.round() == millgate.x.round()
  expect tab.attribute(css(".found .portrait"), "data-person") == "adler"
}
