import test_tabs { css, open_tab, wait }
import ../layout_helpers { shared_by }
import ../map/chart { Chart }
import ../page_helpers { cross_to, walk_past }

with test_tabs

test "the trail follows the walker over each bridge, and the pins are numbered in order" {
  chart = Chart(1736)
  tab = open_tab("/")
  walk_past(tab, [:pia, :tomas])
  wait(3s)
  line = streets.crossing(chart, 1, :pia) + streets.crossing(chart, 2, :tomas)[1..]
  expect tab.attribute(css(".trail"), "d") == path_through(line)
  expect tab.texts(css(".pin.met .name")) == ["Tomas", "Pia"]
  expect tab.texts(css(".pin.met .order")) == ["2", "1"]
  tab.hover(css(".pin", text: "Runa"))
  expect tab.attribute(css(".intention"), "d") == path_through(streets.crossing(chart, 0, :runa))
}

// The street to Kasimir runs under his name. A pointer reaches only what's drawn on top.
test "the walker passes behind a name, and never over it" {
  set_time_limit(120s)
  tab = open_tab("/")
  tab.resize(360, 640)
  walk_past(tab, [:osip, :tomas, :adler])
  wait(3s)
  tab.hover(css(".walker"))
  cross_to(tab, :kasimir)
  target = css(".name", text: "Kasimir")
  var passed = 0
  for _ in 0..10 {
    wait(80ms)
    name = tab.bounding_box(target)
    both = shared_by(name, tab.bounding_box(css(".walker"))) else continue
    if both.width < 10.0 or both.height < 6.0 { continue }
    tab.point_at(target, both.x - name.x + both.width / 2.0, both.y - name.y + both.height / 2.0)
    passed += 1
  }

  expect passed > 0
}
