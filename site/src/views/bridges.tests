import test_tabs { BoundingBox, BrowserTab, css, wait }
import ../endings { full_walks }
import ../layout_helpers {
  Pointer, is_inside, map_above_caption, middle_of, press_at, press_part, tap_face,
}
import ../page_helpers { cross_to, laptop, open_town, say_goodbye }
import ../plan_helpers { add_to_plan, make_long_plan }
import ../storage_helpers { overwrite }

with test_tabs

test "the name below a picked face picks its own person" {
  set_time_limit(120s)
  pointer = each(Pointer.all)
  tab = open_town(town: 698, window: (360, 640), has_touch: true)
  press_part(tab, pointer, :kasimir, ".head")
  press_part(tab, pointer, :pia, ".name")
  expect tab.texts(css(".scene h2")) == ["Your steamer leaves at dawn"]
  expect tab.is_visible("Cross Wooden Bridge")
  tab.press("escape")
  press_part(tab, pointer, :pia, ".name")
  expect tab.is_visible("Cross Wooden Bridge")
  press_part(tab, pointer, :pia, ".head")
  expect tab.texts(css(".scene h2")) == ["Pia"]
}

test "a neighbor's name or face never crosses to the picked person, but the panel can" {
  set_time_limit(120s)
  (town, across, down, picked, neighbor, part) = each(
    (1673, 360, 640, Person.runa, Person.pia, ".name"),
    (49, 640, 360, Person.runa, Person.kasimir, ".name"),
    (65, 568, 260, Person.pia, Person.mam, ".head"),
  )
  tab = open_town(town: town, window: (across, down), has_touch: true)
  tap_face(tab, picked)
  press_part(tab, :finger, neighbor, part)
  expect tab.texts(css(".scene h2")) == ["Your steamer leaves at dawn"]
  for person in Chart(town).layout.start.choices() {
    cross_to(tab, person)
    expect tab.texts(css(".scene h2")) == [person.called]
    overwrite(tab, :walks, none)
  }
}

// How far a point lies outside a name or a face, each of which has round ends. Inside, it's
// negative.
fn distance_outside(part: BoundingBox, point: Point) -> F64 {
  radius = part.height / 2.0
  x = point.x.clamp(part.x + radius, part.x + max(radius, part.width - radius))
  point.distance_to(Point { x, y: part.y + radius }) - radius
}

// The points on and around the picked pin, each with those who are drawn there. One that's within a
// pixel of an edge is left out.
fn survey(tab: BrowserTab) -> List<(Point, List<Person>)> {
  (names, faces) = (tab.bounding_boxes(css(".name")), tab.bounding_boxes(css(".head")))
  pin = tab.bounding_box(css(".picked"))
  var found = List<(Point, List<Person>)>()
  for across in -7..=7 {
    for down in -10..=8 {
      point = middle_of(pin).plus(Point { x: F64(across), y: F64(down) }.times(4.0))
      if (names + faces).any(part => distance_outside(part, point).abs() < 1.0) { continue }
      drawn = Person.all.filter(person => {
        [names[Int(person)], faces[Int(person)]].any(part => distance_outside(part, point) < 0.0)
      })

      if not drawn.is_empty() { found.push((point, drawn)) }
    }
  }

  found
}

test "a press picks someone who is drawn there, and crosses just when that's the picked person alone" {
  set_time_limit(5m)
  (town, across, down, picked) =
    each((698, 360, 640, Person.kasimir), (49, 640, 360, Person.runa), (65, 568, 260, Person.pia))
  pointer = each(Pointer.all)
  chart = Chart(town)
  tab = open_town(town: town, window: (across, down), has_touch: true, is_still: true)
  tab.set_frame_rate(4)
  way = css("[data-way={picked.name}]")
  tab.press_in(way, "enter")
  points = survey(tab)
  expect points.any(((_, drawn)) => drawn.size > 1)
  for i, (point, drawn) in points {
    // A crossing is slow to take back, so only some of those are tried.
    if drawn == [picked] and i % 8 != 0 { continue }
    tab.press_in(way, "enter")
    press_at(tab, pointer, point)
    if drawn == [picked] {
      expect tab.texts(css(".pin.beside .name")) == [picked.called]
      overwrite(tab, :walks, none)
    } else {
      expect tab.count(css(".pin.beside")) == 0
      expect drawn.any(person => {
        if chart.layout.start.can_cross(person) {
          tab.attribute(css("[data-way={person.name}]"), "aria-pressed") == "true"
        } else {
          tab.has_text(css(".caption"), chart.bridge_name(person))
        }
      })
    }
  }
}

test "a tap on the face next to a picked pin picks that person, and crosses nothing" {
  set_time_limit(120s)
  tab = open_town(town: 2, window: (360, 640), has_touch: true)
  tap_face(tab, :adler)
  tap_face(tab, :osip)
  expect tab.texts(css(".scene h2")) == ["Your steamer leaves at dawn"]
  expect tab.is_visible("Cross Sunday Bridge")
}

// No two bridges stand closer than those in town 1166. The others have neighbors side by side, one
// above the other and corner to corner.
test "whoever is picked, a tap on another face is about that person alone" {
  set_time_limit(3m)
  chart = Chart(each(1166, 2, 5, 35, 64))
  tab = open_town(town: chart.number, window: (360, 640), has_touch: true)
  for picked in chart.layout.start.choices() {
    for other in Person.all.filter(person => person != picked) {
      tab.press("escape")
      tap_face(tab, picked)
      expect tab.count(css(".picked [data-person={picked.name}]")) == 1
      tap_face(tab, other)
      expect tab.count(css(".pin.beside")) == 0
      expect tab.has_text(css(".caption"), chart.bridge_name(other))
    }
  }
}

test "a picked pin at the edge of the map shows its whole label" {
  set_time_limit(120s)
  tab = open_town(town: 3, window: (390, 844), has_touch: true)
  tap_face(tab, :adler)
  label = tab.bounding_box(css(".picked .name"))
  expect label.x >= 0.0 and label.x + label.width <= 390.0
}

// Of all the towns, these put a bridge nearest to the top, and the longest name nearest to each
// side.
test "no label or toll is cut off, whatever state its pin is in" {
  set_time_limit(3m)
  (town, person) = each((8976, Person.tomas), (9283, Person.adler), (6831, Person.adler))
  route = full_walks(Chart(town).layout.start)
    .filter_map(walk => { walk.met.find(person).map(turn => walk.met[..turn].list()) })
  tab = open_town(town: town, window: (390, 844), has_touch: true, is_still: true)
  for earlier in route.min_by(people => people.size) else panic("everyone can be met") {
    say_goodbye(tab, earlier)
  }

  for (across, down) in [(360, 640), (390, 844), (667, 375), (1024, 768)] {
    tab.resize(across, down)
    tab.press("escape")
    expect_labels_in_frame(tab)
    tap_face(tab, person)
    expect tab.count(css(".picked")) == 1
    expect_labels_in_frame(tab)
  }

  // A pin is lifted while you stand beside it.
  tap_face(tab, person)
  expect tab.count(css(".pin.beside")) == 1
  tab.resize(360, 640)
  expect_labels_in_frame(tab)
}

fn expect_labels_in_frame(tab: BrowserTab) {
  frame = map_above_caption(tab)
  for label in tab.bounding_boxes(css(".name, .toll")) { expect is_inside(label, frame) }
}

// Their name and their line about the plan show above the button, with nobody else's line between.
fn expect_way_in_view(tab: BrowserTab, person: Person) {
  (scene, footer) = (tab.bounding_box(css(".scene")), tab.bounding_box(css(".actions")))
  expect footer.y + footer.height <= scene.y + scene.height + 0.5
  name = tab.bounding_box(css("[data-way={person.name}] b"))
  line = tab.bounding_box(css("[data-way={person.name}] .advice"))
  expect scene.y <= name.y and line.y + line.height <= footer.y
  expect not tab.bounding_boxes(css(".advice")).any(other => line.y < other.y < footer.y)
}

test "a tap on a face brings that person's way into view, from below or from above" {
  set_time_limit(120s)
  tab = open_town(window: (360, 640), has_touch: true, has_full_notebook: true)
  add_to_plan(tab, people: [:pia, :kasimir])
  say_goodbye(tab, :osip)
  map = tab.bounding_box(css(".map"))
  tap_face(tab, :kasimir)
  expect tab.is_visible("Cross Laundry Bridge")
  expect tab.texts(css("[data-way=kasimir] .advice")) == ["Gives up your plan"]
  expect_way_in_view(tab, :kasimir)
  tap_face(tab, :adler)
  expect tab.texts(css("[data-way=adler] .advice")) == ["Keeps to your plan"]
  expect_way_in_view(tab, :adler)

  // Runa's crossing would lose Tomas, so his pin isn't lit when it's tapped.
  tap_face(tab, :runa)
  tap_face(tab, :tomas)
  expect_way_in_view(tab, :tomas)

  // Mam has no way from here.
  ways = tab.bounding_box(css(".options"))
  tap_face(tab, :mam)
  expect tab.bounding_box(css(".options")) == ways and tab.bounding_box(css(".map")) == map
}

test "a tapped way comes into view even when a long plan and full pockets leave little room" {
  set_time_limit(5m)
  (across, down) = each((360, 640), (640, 360))
  tab = open_town(window: (across, down), has_touch: true, is_still: true, has_full_notebook: true)
  make_long_plan(tab)
  var walk = Chart(1736).layout.start
  for next in [Person.osip, :tomas, :pia, :kasimir, :runa] {
    for person in walk.choices().reversed() {
      tap_face(tab, person)
      expect_way_in_view(tab, person)
    }

    topic = if next is :osip | :pia { "Just stay a while" } else { next.needs().prompt }
    say_goodbye(tab, next, topic: topic)
    walk = walk.across(next) else panic("the route is open")
  }
}

// Scrolls the panel until this person's name is so far above its foot.
fn scroll_name_to(tab: BrowserTab, person: Person, above_foot: F64) {
  scene = tab.bounding_box(css(".scene"))
  name = tab.bounding_box(css("[data-way={person.name}] b"))
  tab.scroll_by(css(".scene"), 0.0, name.y + name.height + above_foot - scene.y - scene.height)
  wait(500ms)
}

test "a tap on a way at the foot of the panel leaves it in view, and one in view stays put" {
  set_time_limit(120s)
  tab = open_town(window: (360, 640), has_touch: true, has_full_notebook: true)
  add_to_plan(tab, people: [:pia, :kasimir])
  say_goodbye(tab, :osip)
  scroll_name_to(tab, :kasimir, 2.0)
  map = tab.bounding_box(css(".map"))
  press_at(tab, :finger, middle_of(tab.bounding_box(css("[data-way=kasimir] b"))))
  expect tab.is_visible("Cross Laundry Bridge")
  expect tab.texts(css("[data-way=kasimir] .advice")) == ["Gives up your plan"]
  expect_way_in_view(tab, :kasimir)
  expect tab.bounding_box(css(".map")) == map

  tab.resize(1280, 900)
  tab.reload()
  ways = tab.bounding_box(css(".options"))
  tab.click(css("[data-way=tomas]"))
  expect tab.is_visible("Cross High Bridge") and tab.bounding_box(css(".options")) == ways
}

// Picks a way by the middle of what shows of it, or by the keyboard if there's no pointer.
fn pick_in_panel(tab: BrowserTab, pointer: Pointer?, way: BoundingBox, scene: BoundingBox) {
  (top, bottom) = (max(way.y, scene.y), min(way.y + way.height, scene.y + scene.height))
  if pointer is some(device) {
    press_at(tab, device, Point { x: middle_of(way).x, y: (top + bottom) / 2.0 })
  } else {
    tab.press("enter")
  }
}

// With the longer plan, a way on a phone is taller than the room above the button.
test "wherever the panel is scrolled to, a picked way can be read, and moves only if it must" {
  set_time_limit(5m)
  (across, down, has_long_plan) = each((360, 640, false), (640, 360, true), (1280, 700, true))
  pointer: Pointer? = each(some(Pointer.finger), some(Pointer.mouse), none)
  tab = open_town(window: (across, down), has_touch: true, is_still: true, has_full_notebook: true)
  if has_long_plan { make_long_plan(tab) } else { add_to_plan(tab, people: [:pia, :kasimir]) }
  tab.set_frame_rate(4)
  say_goodbye(tab, :osip)
  scene = tab.bounding_box(css(".scene"))
  for person in [Person.tomas, :kasimir, :runa] {
    target = "[data-way={person.name}]"
    for above_foot in [-15.0, 30.0, 110.0, 150.0, scene.height, scene.height + 50.0] {
      tab.press("escape")
      tab.focus(css(target))
      scroll_name_to(tab, person, above_foot)
      way = tab.bounding_box(css(target))
      if not way.overlaps(scene) { continue }
      pick_in_panel(tab, pointer, way, scene)
      expect tab.attribute(css(target), "aria-pressed") == "true"
      footer = tab.bounding_box(css(".actions"))
      for line in tab.bounding_boxes(css("{target} :is(b, .advice)")) {
        expect scene.y <= line.y and line.y + line.height <= footer.y
      }

      if scene.y <= way.y and way.y + way.height <= footer.y {
        expect tab.bounding_box(css(target)) == way
      }
    }
  }
}

test "a click on the picked pin's empty corner doesn't cross, and one on its face does" {
  set_time_limit(120s)
  tab = open_town(window: laptop)
  press_part(tab, :mouse, :osip, ".head")
  pin = tab.bounding_box(css(".picked"))
  press_at(tab, :mouse, Point { x: pin.x + 1.0, y: pin.y + pin.height - 1.0 })
  expect tab.texts(css(".scene h2")) == ["Your steamer leaves at dawn"]
  expect tab.texts(css(".actions button")) == ["Cross Herring Bridge"]
  press_part(tab, :mouse, :osip, ".head")
  expect tab.texts(css(".scene h2")) == ["Osip"]
}

test "Space on a pin picks that person, and a second Space crosses" {
  tab = open_town(window: laptop)
  pin = ".pin:has([data-person=pia])"
  tab.focus(css(pin))
  tab.press("space")
  expect tab.texts(css("{pin} .name")) == ["Cross"]
  expect tab.texts(css(".actions button")) == ["Cross Smiths’ Bridge"]
  tab.press("space")
  expect tab.texts(css(".scene h2")) == ["Pia"] and tab.texts(css(".pin.beside .name")) == ["Pia"]
}
