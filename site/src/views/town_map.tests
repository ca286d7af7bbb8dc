import test_tabs { BoundingBox, BrowserTab, css, open_tab, wait }
import ../layout_helpers { boxes_of, expect_clear_tolls, is_inside, map_above_caption, shared_by }
import ../map/chart { Chart }
import ../map/point { Point, path_through }
import ../page_helpers { cross_to, open_town, say_goodbye, walk_past }

with test_tabs

test "seven people wait on the map, and those next to home are lit" {
  tab = open_tab("/")
  expect tab.count(css(".bridge")) == 7 and tab.count(css(".pin")) == 7
  expect tab.texts(css(".district.here")) == ["Ropewalk"]
  expect tab.texts(css(".pin.next .name")) == ["Osip", "Pia", "Kasimir"]
}

test "thinking of a crossing marks those it would cost, and making it loses just those" {
  tab = open_tab("/")
  walk_past(tab, [:osip, :tomas])
  tab.hover(css(".pin", text: "Pia"))
  expect tab.count(css(".pin.at_stake")) == 0
  say_goodbye(tab, :adler)
  tab.hover(css(".pin", text: "Kasimir"))
  expect tab.texts(css(".pin.at_stake .name")) == ["Mam", "Runa"]
  expect tab.count(css(".bridge.at_stake")) == 2
  expect tab.texts(css(".caption"))
    == ["Crossing Laundry Bridge to Kasimir would put Mam and Runa out of reach."]
  tab.hover(css("h1"))
  expect tab.count(css(".pin.at_stake")) == 0
  say_goodbye(tab, :kasimir)
  expect tab.texts(css(".pin.out_of_reach .name")) == ["Mam", "Runa"]
  expect tab.is_visible("There is no way left to reach Mam and Runa.")
}

test "the caption speaks of room only when another way leaves more" {
  tab = open_tab("/")
  walk_past(tab, [:osip, :tomas])
  tab.hover(css("[data-way=pia]"))
  expect tab.texts(css(".caption"))
    == ["Crossing Smiths’ Bridge to Pia would put nobody out of reach."]
  tab.hover(css("[data-way=adler]"))
  expect tab.texts(css(".caption")) == [
    "Crossing Merchants’ Bridge to Miss Adler would put nobody out of reach. "
      + "It leaves room for only 5 goodbyes.",
  ]
}

// No caption can be longer than the one in town 248.
test "a long caption shows whole on a phone, and neither covers nor moves a pin" {
  set_time_limit(120s)
  (town, person, words) = each(
    (
      6,
      Person.osip,
      "Green Bridge to Osip would put Mam, Tomas, Miss Adler, Pia, Kasimir and Runa",
    ),
    (
      248,
      Person.adler,
      "Merchants’ Bridge to Miss Adler would put Mam, Tomas, Osip, Pia, Kasimir and Runa",
    ),
  )
  tab = open_town(town: town, is_still: true)
  for (across, down) in [(360, 640), (320, 568), (390, 844), (640, 360), (844, 390)] {
    tab.resize(across, down)
    tab.hover(css("h1"))
    tab.press("escape")
    (sheet, band) = (tab.bounding_box(css(".sheet")), tab.bounding_box(css(".caption")))
    tab.click(css("[data-way={person.name}]"))
    expect tab.texts(css(".caption"))
      == ["Crossing {words} out of reach. It leaves room for only 1 goodbye."]
    expect (tab.bounding_box(css(".sheet")), tab.bounding_box(css(".caption"))) == (sheet, band)
    (text, frame) = (tab.bounding_box(css(".caption span")), tab.bounding_box(css(".map")))
    expect is_inside(text, frame) and text.y >= band.y
    expect not tab.bounding_boxes(css(".head, .name, .toll")).any(part => part.overlaps(band))
  }
}

// Whose decks are lit. They're drawn in the order of Person.all.
fn lit_bridges(tab: BrowserTab) -> List<Person> {
  Person.all.filter(person => tab.count(css(".bridge.next:nth-child({Int(person) + 1})")) == 1)
}

test "the lit bridges are the ones that can be crossed, and none is lit during a goodbye" {
  tab = open_tab("/")
  expect lit_bridges(tab) == [:osip, :pia, :kasimir]
  say_goodbye(tab, :osip)
  expect lit_bridges(tab) == [:tomas, :adler, :kasimir, :runa]
  cross_to(tab, :runa)
  expect lit_bridges(tab) == []
}

test "the caption says when there's no way left to someone" {
  tab = open_tab("/")
  walk_past(tab, [:osip, :runa])
  tab.hover(css(".pin", text: "Pia"))
  expect tab.texts(css(".caption"))
    == ["Pia is waiting on Smiths’ Bridge, and no way there is left."]
}

test "the map draws every shore and street, and each district's name at its square" {
  set_time_limit(120s)
  chart = Chart(each(1736, 2))
  tab = open_tab("/?town={chart.number}")
  expect tab.attribute(css(".map .land"), "d") == streets.shores_path(chart)
  expect tab.attribute(css(".paving"), "d")
    == streets.all_streets(chart).map(street => path_through(street)).join("")
  sheet = tab.bounding_box(css(".sheet"))
  for district in chart.layout.land.districts() {
    label = tab.bounding_box(css(".district", text: chart.district_name(district)))
    middle = Point { x: label.x + label.width / 2.0 - sheet.x, y: label.y - sheet.y }
    expect middle.times(1000.0 / sheet.width).distance_to(streets.square(chart, district)) < 30.0
  }
}

test "Enter doesn't cross to Runa while the map tells of the bridge under the mouse" {
  tab = open_tab("/")
  say_goodbye(tab, :osip)
  tab.press_in(css("[data-way=runa]"), "enter")
  tab.press("tab")
  tab.hover(css("[data-way=tomas]"))
  expect tab.texts(css(".caption"))
    == ["Crossing High Bridge to Tomas would put nobody out of reach."]
  tab.press("enter")
  expect tab.texts(css(".caption")) == [
    "Crossing Iron Bridge to Runa would put Tomas, Miss Adler, Pia and Kasimir out of reach. "
      + "It leaves room for only 3 goodbyes.",
  ]
  tab.press("enter")
  expect tab.texts(css(".scene h2")) == ["Runa"]
}

// From here, Kasimir's bridge loses Mam and Runa, and Runa's loses Pia and Kasimir.
test "wherever the mouse is, a crossing loses just those whom the map had marked" {
  (picked, under_mouse) = (each(Person.kasimir, Person.runa), each(Person.all))
  control = css(each(".actions .primary", ".pin:has([data-person={picked.name}])"))
  tab = open_tab("/")
  walk_past(tab, [:osip, :tomas, :adler])
  tab.click(css("[data-way={picked.name}]"))
  tab.focus(control)
  tab.hover(css(".pin [data-person={under_mouse.name}]"))
  var marked = List<Text>()
  for _ in 0..2 {
    marked = tab.texts(css(".pin.at_stake .name"))
    tab.press("enter")
    if tab.count(css(".pin.beside")) == 1 { break }
  }

  expect tab.texts(css(".pin.beside .name")) == [picked.called]
  expect tab.texts(css(".pin.out_of_reach .name")) == marked
}

test "a wider map shows more of the districts' names" {
  set_time_limit(120s)
  tab = open_town(town: 2, window: (660, 910), is_still: true)
  expect tab.texts(css(".district"))
    == ["Candle Island", "Chapel Hill", "Nightingale", "Dyers’ Bank"]
  tab.resize(995, 768)
  expect tab.texts(css(".district")).size == 5
}

test "on a phone, the walker and the district's name are clear of the pins and of each other" {
  set_time_limit(120s)
  town = each(1736, 2)
  tab = open_town(town: town, window: (360, 640), is_still: true)
  if town == 1736 { walk_past(tab, [:osip, :tomas, :adler]) }
  wait(1s)
  (walker, pins) = (tab.bounding_box(css(".walker")), boxes_of(tab, ".name, .head, .toll"))
  expect not pins.any(part => part.overlaps(walker))
  expect boxes_of(tab, ".district")
    .all(label => not (pins + [walker]).any(part => part.overlaps(label)))
}

fn area_of(box: BoundingBox) -> F64 { box.width * box.height }

fn expect_no_jumble(tab: BrowserTab) {
  (walker, pins) = (tab.bounding_box(css(".walker")), boxes_of(tab, ".name, .head, .toll"))
  var hidden = 0.0
  for part in pins.filter_map(pin => shared_by(pin, walker)) { hidden += area_of(part) }
  expect hidden < area_of(walker) / 3.0

  expect_clear_tolls(tab)
  labels = boxes_of(tab, ".district")
  for label in labels {
    expect not (pins + [walker]).any(part => part.overlaps(label))
    expect labels.count(other => other.overlaps(label)) == 1
  }

  frame = map_above_caption(tab)
  for box in labels + [walker] { expect is_inside(box, frame) }
}

// Pins are at their most crowded on a phone, and again at 660 by 910 and 995 by 768, where the
// drawing has only just grown wide enough to show more names.
const windows = [(360, 640), (390, 844), (640, 360), (660, 910), (995, 768), (1920, 1080)]

// These pass some of the most crowded squares and bridges in all the towns.
test "the walker can be seen, and each toll and district's name is clear or left off, on any screen" {
  set_time_limit(5m)
  (town, route): (Int, List<Person>) = each(
    (1736, [:osip, :tomas, :adler]),
    (990, [:kasimir]),
    (2273, [:osip, :runa, :kasimir]),
    (4327, [:tomas, :mam, :runa, :pia, :adler]),
    (7583, [:kasimir, :pia, :adler]),
    (601, [:adler, :runa]),
  )
  tab = open_town(town: town, is_still: true)
  look_around(tab)
  walk_past(tab, route[..route.size - 1])
  cross_to(tab, route[route.size - 1])
  look_around(tab)
  tab.click("Just stay a while")
  tab.click(css(".actions .primary"))
  look_around(tab)
}

// Tries every window, with each way picked in turn.
fn look_around(tab: BrowserTab) {
  wait(1s)
  for (across, down) in windows {
    tab.resize(across, down)
    tab.press("escape")
    expect_no_jumble(tab)
    for i in 0..tab.count(css(".way")) {
      tab.press_in(css(".way:nth-child({i + 1})"), "enter")
      expect_no_jumble(tab)
    }
  }
}
