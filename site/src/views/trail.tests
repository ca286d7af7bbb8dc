import test_tabs { BoundingBox, BrowserTab, css, open_tab, wait }
import ../page_helpers { walk_past }

with test_tabs

fn open_still(town: Int) -> BrowserTab {
  tab = open_tab("/?town={town}")
  tab.set_reduced_motion(true)
  tab
}

fn boxes_of(tab: BrowserTab, selector: Str) -> List<BoundingBox> {
  if tab.is_visible(css(selector)) { tab.bounding_boxes(css(selector)) } else { [] }
}

test "on a phone, the walker and the district's name are clear of the pins and of each other" {
  set_time_limit(120s)
  town = each(1736, 2)
  tab = open_still(town)
  tab.resize(360, 640)
  if town == 1736 { walk_past(tab, ["Osip", "Tomas", "Miss Adler"]) }
  wait(1s)
  (walker, pins) = (tab.bounding_box(css(".walker")), boxes_of(tab, ".name, .head, .toll"))
  expect not pins.any(part => part.overlaps(walker))
  expect boxes_of(tab, ".district")
    .all(label => not (pins + [walker]).any(part => part.overlaps(label)))
}
