import test_tabs { BrowserTab, css }
import ../page_helpers { cross_to, end_walk_early, open_town, walk_past }
import ../people { Person }
import ../plan_helpers { add_to_plan, make_long_plan }

with test_tabs

fn expect_fit(tab: BrowserTab, across: Int, down: Int) {
  for part in ["html", ".paper", ".scene", ".plan"] {
    expect not tab.overflows_horizontally(css(part))
  }

  scene = tab.bounding_box(css(".scene"))
  for words in tab.bounding_boxes(css(".plan :is(p, li), .pockets :is(h2, li)")) {
    expect words.x >= 0.0 and words.x + words.width <= F64(across)
    expect words.y >= scene.y + scene.height and words.y + words.height <= F64(down)
  }

  // That's room for a way, and the button under it.
  expect scene.height >= 160.0
}

test "on a phone, the plan and what you carry can be read all evening, and leave room to play" {
  set_time_limit(5m)
  (across, down) = each((360, 640), (640, 360))
  tab = open_town(window: (across, down), is_still: true, has_full_notebook: true)
  make_long_plan(tab)
  for screen in ["Atlas", "Notebook"] {
    tab.click(screen)
    expect not tab.overflows_horizontally(css("html"))
    expect not tab.overflows_horizontally(css(".album"))
  }

  tab.click("Walk")
  var carried = List<Text>()
  for person in [Person.osip, :tomas, :pia, :kasimir, :runa, :mam] {
    expect_fit(tab, across, down)
    cross_to(tab, person)
    expect_fit(tab, across, down)
    tab.click(if person is :osip | :pia { "Just stay a while" } else { css(".planned") })
    carried.push(person.gives().title)
    expect tab.is_visible("You carry") and tab.texts(css(".pockets li")) == carried
    expect_fit(tab, across, down)
    tab.click(css(".actions .primary"))
  }

  expect_fit(tab, across, down)
}

test "on a phone, the longest letter button fits with its mark" {
  set_time_limit(120s)
  tab = open_town(window: (360, 640), has_full_notebook: true)
  add_to_plan(tab, people: [:pia])
  walk_past(tab, [:osip, :adler])
  end_walk_early(tab)
  expect tab.has_text(css(".subject:has(.planned)"), "Pass on: Miss Adler is losing her sight")
  expect not tab.overflows_horizontally(css("[aria-label='Letter to Pia']"))
  expect_fit(tab, 360, 640)
}

test "on a phone, the button for the best evening shows whole, under the atlas's figures" {
  set_time_limit(120s)
  tab = open_town(window: (360, 640), has_full_notebook: each(true, false))
  tab.click("Atlas")
  (button, figures) = (tab.bounding_box("Plan the best evening"), tab.bounding_box(css(".figures")))
  expect button.x >= 0.0 and button.x + button.width <= 360.0 and button.y + button.height <= 640.0
  expect 0.0 <= button.y - (figures.y + figures.height) <= 20.0
  for part in ["html", ".album", ".best button"] {
    expect not tab.overflows_horizontally(css(part))
  }
}
