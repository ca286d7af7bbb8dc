import test_tabs { BoundingBox, BrowserTab, css, open_tab, wait }
import ../layout_helpers { boxes_of, is_inside, map_above_caption, shared_by }
import ../page_helpers { cross_to, open_town, walk_past }
import ../people { Person }

with test_tabs

test "on a phone, the walker and the district's name are clear of the pins and of each other" {
  set_time_limit(120s)
  town = each(1736, 2)
  tab = open_town(town: town, window: (360, 640), is_still: true)
  if town == 1736 { walk_past(tab, [:osip, :tomas, :adler]) }
  wait(1s)
  (walker, pins) = (tab.bounding_box(css(".walker")), boxes_of(tab, ".name, .head, .toll"))
  expect not pins.any(part => part.overlaps(walker))
  expect boxes_of(tab, ".district")
    .all(label => not (pins + [walker]).any(part => part.overlaps(label)))
}

fn area_of(box: BoundingBox) -> F64 { box.width * box.height }

// Each overlaps nothing but itself.
fn expect_clear_tolls(tab: BrowserTab) {
  parts = boxes_of(tab, ".name, .head, .seal, .toll")
  for toll in boxes_of(tab, ".toll") { expect parts.count(part => part.overlaps(toll)) == 1 }
}

fn expect_no_jumble(tab: BrowserTab) {
  (walker, pins) = (tab.bounding_box(css(".walker")), boxes_of(tab, ".name, .head, .toll"))
  var hidden = 0.0
  for part in pins.filter_map(pin => shared_by(pin, walker)) { hidden += area_of(part) }
  expect hidden < area_of(walker) / 3.0

  expect_clear_tolls(tab)
  labels = boxes_of(tab, ".district")
  for label in labels {
    expect not (pins + [walker]).any(part => part.overlaps(label))
    expect labels.count(other => other.overlaps(label)) == 1
  }

  frame = map_above_caption(tab)
  for box in labels + [walker] { expect is_inside(box, frame) }
}

// Pins are at their most crowded on a phone, and again at 660 by 910 and 995 by 768, where the
// drawing has only just grown wide enough to show more names.
const windows = [(360, 640), (390, 844), (640, 360), (660, 910), (995, 768), (1920, 1080)]

// These pass some of the most crowded squares and bridges in all the towns.
test "the walker can be seen, and each toll and district's name is clear or left off, on any screen" {
  set_time_limit(5m)
  (town, route): (Int, List<Person>) = each(
    (1736, [:osip, :tomas, :adler]),
    (990, [:kasimir]),
    (2273, [:osip, :runa, :kasimir]),
    (4327, [:tomas, :mam, :runa, :pia, :adler]),
    (7583, [:kasimir, :pia, :adler]),
    (601, [:adler, :runa]),
  )
  tab = open_town(town: town, is_still: true)
  look_around(tab)
  walk_past(tab, route[..route.size - 1])
  cross_to(tab, route[route.size - 1])
  look_around(tab)
  tab.click("Just stay a while")
  tab.click(css(".actions .primary"))
  look_around(tab)
}

// Tries every window, with each way picked in turn.
fn look_around(tab: BrowserTab) {
  wait(1s)
  for (across, down) in windows {
    tab.resize(across, down)
    tab.press("escape")
    expect_no_jumble(tab)
    for i in 0..tab.count(css(".way")) {
      tab.press_in(css(".way:nth-child({i + 1})"), "enter")
      expect_no_jumble(tab)
    }
  }
}

test "on a phone, the tolls that covered Miss Adler and lay under Mam are left off" {
  set_time_limit(120s)
  tab = open_town(town: 2273, window: (360, 640), is_still: true)
  walk_past(tab, [:osip, :runa, :kasimir])
  tab.click(css("[data-way=mam]"))
  expect boxes_of(tab, ".toll") == [] and tab.count(css(".cost.dear")) == 2
  expect tab.is_visible("You carry") and not tab.overflows_horizontally(css("html"))
  expect tab.texts(css(".pockets li"))
    == ["Father’s watch", "Runa’s unused ticket", "Kasimir pawned his fiddle"]
  expect boxes_of(tab, ".pockets li").all(gift => gift.y + gift.height <= 640.0)
  tab.resize(1280, 800)
  expect boxes_of(tab, ".toll").size == 2
}

test "on a phone, a toll that has room is still shown" {
  set_time_limit(120s)
  tab = open_town(window: (360, 640), is_still: true)
  walk_past(tab, [:osip])
  expect boxes_of(tab, ".toll").size == 1
}

// A toll is at its most cramped just as it appears. In a wide window, the height sets the scale.
test "a toll is clear at each width from which it may be shown" {
  set_time_limit(5m)
  (town, first) = each((1736, Person.osip), (2, Person.kasimir))
  tab = open_town(town: town, is_still: true)
  walk_past(tab, [first])
  for scale in crowd.Scale.all {
    tab.resize(1280, 134 + (scale.pixels * 0.8).round().to_int_clamped(0, 1000))
    expect tab.bounding_box(css(".sheet")).width.floor() == scale.pixels
    for i in 0..tab.count(css(".way")) {
      tab.press_in(css(".way:nth-child({i + 1})"), "enter")
      expect_clear_tolls(tab)
    }
  }

  expect boxes_of(tab, ".toll").size > 0
}

test "a wider map shows more of the districts' names" {
  set_time_limit(120s)
  tab = open_town(town: 2, window: (660, 910), is_still: true)
  expect tab.texts(css(".district"))
    == ["Candle Island", "Chapel Hill", "Nightingale", "Dyers’ Bank"]
  tab.resize(995, 768)
  expect tab.texts(css(".district")).size == 5
}

// The street to Kasimir runs under his name. A pointer reaches only what's drawn on top.
test "the walker passes behind a name, and never over it" {
  set_time_limit(120s)
  tab = open_tab("/")
  tab.resize(360, 640)
  walk_past(tab, [:osip, :tomas, :adler])
  wait(3s)
  tab.hover(css(".walker"))
  cross_to(tab, :kasimir)
  target = css(".name", text: "Kasimir")
  var passed = 0
  for _ in 0..10 {
    wait(80ms)
    name = tab.bounding_box(target)
    both = shared_by(name, tab.bounding_box(css(".walker"))) else continue
    if both.width < 10.0 or both.height < 6.0 { continue }
    tab.point_at(target, both.x - name.x + both.width / 2.0, both.y - name.y + both.height / 2.0)
    passed += 1
  }

  expect passed > 0
}
