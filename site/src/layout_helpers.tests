// Measuring what's drawn, and pressing points of it. A test that uses these runs in Chromium.
import test_tabs { BoundingBox, BrowserTab, css, wait }
import ./map/point { Point }
import ./people { Person }

pub fn boxes_of(tab: BrowserTab, selector: Str) -> List<BoundingBox> {
  if tab.is_visible(css(selector)) { tab.bounding_boxes(css(selector)) } else { [] }
}

pub fn shared_by(one: BoundingBox, other: BoundingBox) -> BoundingBox? {
  if not one.overlaps(other) { return none }
  (x, y) = (max(one.x, other.x), max(one.y, other.y))
  right = min(one.x + one.width, other.x + other.width)
  bottom = min(one.y + one.height, other.y + other.height)
  BoundingBox { x, y, width: right - x, height: bottom - y }
}

pub fn middle_of(box: BoundingBox) -> Point {
  Point { x: box.x + box.width / 2.0, y: box.y + box.height / 2.0 }
}

pub fn is_inside(box: BoundingBox, frame: BoundingBox) -> Bool {
  box.x >= frame.x
    and box.y >= frame.y
    and box.x + box.width <= frame.x + frame.width
    and box.y + box.height <= frame.y + frame.height
}

// The part of the map that the caption doesn't cover.
pub fn map_above_caption(tab: BrowserTab) -> BoundingBox {
  map = tab.bounding_box(css(".map"))
  BoundingBox { ..map, height: tab.bounding_box(css(".caption")).y - map.y }
}

pub type Pointer = finger | mouse

// Presses a point of the window, whatever may be lying there.
pub fn press_at(tab: BrowserTab, pointer: Pointer, point: Point) {
  match pointer {
    :finger => {
      tab.finger_down(css(".game"), point.x, point.y)
      tab.finger_up()
    }
    :mouse => {
      tab.point_at(css(".game"), point.x, point.y)
      tab.pointer_down()
      tab.pointer_up()
    }
  }

  wait(500ms)
}

pub fn press_part(tab: BrowserTab, pointer: Pointer, person: Person, part: Str) {
  box = tab.bounding_box(css(".pin:has([data-person={person.name}]) {part}"))
  press_at(tab, pointer, middle_of(box))
}

pub fn tap_face(tab: BrowserTab, person: Person) { press_part(tab, :finger, person, ".head") }

// Each toll overlaps nothing but itself.
pub fn expect_clear_tolls(tab: BrowserTab) {
  parts = boxes_of(tab, ".name, .head, .seal, .toll")
  for toll in boxes_of(tab, ".toll") { expect parts.count(part => part.overlaps(toll)) == 1 }
}
