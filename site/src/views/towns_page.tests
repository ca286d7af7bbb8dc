import test_tabs { BrowserTab, css, open_tab }
import ../page_helpers { cross_first_way, laptop, open_town, walk_past }
import ../storage_helpers { has_saved }

test "each town keeps its own walk and its own atlas" with test_tabs {
  tab = open_tab("/")
  walk_past(tab, [:osip, :runa, :mam])
  tab.click("Towns")
  tab.click(css(".unvisited a:first-child"))
  expect tab.address() != "/?town=1736"
  expect tab.texts(css(".scene h2")) == ["Your steamer leaves at dawn"]
  tab.click("Atlas")
  expect tab.count(css(".found")) == 0
  tab.click("Towns")
  expect tab.texts(css(".visited small"))[0] == "1 of 10 endings found"
  tab.click(css(".visited b", text: "Lindenwick, no. 1736"))
  expect tab.texts(css(".scene h2")) == ["There are no more bridges"]
}

test "a bridge that was picked in one town isn't picked in the next" with test_tabs {
  tab = open_tab("/")
  tab.click("Towns")
  tab.click(css(".unvisited a:first-child"))
  tab.click(css(".way:first-child"))
  tab.back()
  expect tab.texts(css(".caption"))
    == ["Choose someone on a lit bridge, to see what the crossing would cost."]
}

fn numbers_in(tab: BrowserTab, list: Str) -> List<Int> {
  tab.texts(css("{list} b")).map(title => {
    title.cut_last(' ').1?.to_int() else panic("a town's title ends in its number")
  })
}

fn is_row_of_five(numbers: [Int]) -> Bool {
  numbers.size == 5 and numbers[1..] == numbers[..4].map(number => number % 9999 + 1)
}

test "five towns in a row are suggested, less any above, and others can be drawn" with test_tabs {
  tab = open_town(window: laptop)
  tab.click("Towns")
  expect tab.texts(css(".visited :is(b, small)"))
    == ["Lindenwick, no. 1736", "0 of 10 endings found"]
  expect tab.is_visible("Further downstream")
  first_row = numbers_in(tab, ".unvisited")
  tab.click("Show me others")
  row = numbers_in(tab, ".unvisited")
  expect is_row_of_five(first_row) and is_row_of_five(row) and row != first_row
  expect not has_saved(tab, :walks)

  cross_first_way(open_tab("/?town={row[0]}"))
  expect numbers_in(tab, ".visited") == [row[0], 1736] and numbers_in(tab, ".unvisited") == row[1..]
}

test "in a row of suggestions, town 1 follows town 9999" {
  Random.below.answer_next(9996)
  expect random_towns() == [9997, 9998, 9999, 1, 2]
}
