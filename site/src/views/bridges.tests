import test_tabs { BoundingBox, BrowserTab, css, open_tab }
import ../endings { full_walks }
import ../layout_helpers {
  Pointer, is_inside, map_above_caption, middle_of, press_at, press_part, tap_face,
}
import ../page_helpers { cross_to, laptop, open_town, say_goodbye }
import ../storage_helpers { overwrite }

with test_tabs

test "on a touch screen, the first tap shows the cost and the second crosses" {
  tab = open_tab("/")
  say_goodbye(tab, :osip)
  tab.tap(css(".pin", text: "Runa"))
  expect tab.texts(css(".pin.at_stake .name")) == ["Tomas", "Miss Adler", "Pia", "Kasimir"]
  tab.tap("Cross to Runa on Iron Bridge: you can cross from here")
  expect tab.texts(css(".scene h2")) == ["Runa"]
}

test "Space on a pin picks that person, and a second Space crosses" {
  tab = open_town(window: laptop)
  pin = ".pin:has([data-person=pia])"
  tab.focus(css(pin))
  tab.press("space")
  expect tab.texts(css("{pin} .name")) == ["Cross"]
  expect tab.texts(css(".actions button")) == ["Cross Smiths’ Bridge"]
  tab.press("space")
  expect tab.texts(css(".scene h2")) == ["Pia"] and tab.texts(css(".pin.beside .name")) == ["Pia"]
}

test "a click on the picked pin's empty corner doesn't cross, and one on its face does" {
  set_time_limit(120s)
  tab = open_town(window: laptop)
  press_part(tab, :mouse, :osip, ".head")
  pin = tab.bounding_box(css(".picked"))
  press_at(tab, :mouse, Point { x: pin.x + 1.0, y: pin.y + pin.height - 1.0 })
  expect tab.texts(css(".scene h2")) == ["Your steamer leaves at dawn"]
  expect tab.texts(css(".actions button")) == ["Cross Herring Bridge"]
  press_part(tab, :mouse, :osip, ".head")
  expect tab.texts(css(".scene h2")) == ["Osip"]
}

test "a bridge that's further on can't be crossed, however often it's clicked" {
  tab = open_tab("/")
  tab.click(css(".pin", text: "Mam"))
  tab.click(css(".pin", text: "Mam"))
  expect tab.texts(css(".caption")) == ["Mam, your mother, is waiting on Crooked Bridge."]
  expect tab.is_disabled("Choose a bridge") and tab.count(css(".pin.beside")) == 0
}

test "a bridge that has been crossed can't be crossed back" {
  tab = open_tab("/")
  say_goodbye(tab, :osip)
  tab.click(css(".name", text: "Osip"))
  tab.click(css(".name", text: "Osip"))
  expect tab.texts(css(".caption"))
    == ["You found Osip on Herring Bridge. It can’t be crossed again."]
  expect tab.texts(css(".way b")) == ["Tomas", "Miss Adler", "Kasimir", "Runa"]
  expect tab.is_disabled("Choose a bridge")
}

test "the map can't be used to leave in the middle of a goodbye" {
  tab = open_tab("/")
  cross_to(tab, :osip)
  tab.click(css(".pin", text: "Runa"))
  tab.click(css(".pin", text: "Runa"))
  expect tab.texts(css(".scene h2")) == ["Osip"]
  expect tab.texts(css(".pin.beside .name")) == ["Osip"]
}

test "the name below a picked face picks its own person" {
  set_time_limit(120s)
  pointer = each(Pointer.all)
  tab = open_town(town: 698, window: (360, 640), has_touch: true)
  press_part(tab, pointer, :kasimir, ".head")
  press_part(tab, pointer, :pia, ".name")
  expect tab.texts(css(".scene h2")) == ["Your steamer leaves at dawn"]
  expect tab.is_visible("Cross Wooden Bridge")
  tab.press("escape")
  press_part(tab, pointer, :pia, ".name")
  expect tab.is_visible("Cross Wooden Bridge")
  press_part(tab, pointer, :pia, ".head")
  expect tab.texts(css(".scene h2")) == ["Pia"]
}

test "a neighbor's name or face never crosses to the picked person, but the panel can" {
  set_time_limit(120s)
  (town, across, down, picked, neighbor, part) = each(
    (1673, 360, 640, Person.runa, Person.pia, ".name"),
    (49, 640, 360, Person.runa, Person.kasimir, ".name"),
    (65, 568, 260, Person.pia, Person.mam, ".head"),
  )
  tab = open_town(town: town, window: (across, down), has_touch: true)
  tap_face(tab, picked)
  press_part(tab, :finger, neighbor, part)
  expect tab.texts(css(".scene h2")) == ["Your steamer leaves at dawn"]
  for person in Chart(town).layout.start.choices() {
    cross_to(tab, person)
    expect tab.texts(css(".scene h2")) == [person.called]
    overwrite(tab, :walks, none)
  }
}

// How far a point lies outside a name or a face, each of which has round ends. Inside, it's
// negative.
fn distance_outside(part: BoundingBox, point: Point) -> F64 {
  radius = part.height / 2.0
  x = point.x.clamp(part.x + radius, part.x + max(radius, part.width - radius))
  point.distance_to(Point { x, y: part.y + radius }) - radius
}

// The points on and around the picked pin, each with those who are drawn there. One that's within a
// pixel of an edge is left out.
fn survey(tab: BrowserTab) -> List<(Point, List<Person>)> {
  (names, faces) = (tab.bounding_boxes(css(".name")), tab.bounding_boxes(css(".head")))
  pin = tab.bounding_box(css(".picked"))
  var found = List<(Point, List<Person>)>()
  for across in -7..=7 {
    for down in -10..=8 {
      point = middle_of(pin).plus(Point { x: F64(across), y: F64(down) }.times(4.0))
      if (names + faces).any(part => distance_outside(part, point).abs() < 1.0) { continue }
      drawn = Person.all.filter(person => {
        [names[Int(person)], faces[Int(person)]].any(part => distance_outside(part, point) < 0.0)
      })

      if not drawn.is_empty() { found.push((point, drawn)) }
    }
  }

  found
}

test "a press picks someone who is drawn there, and crosses just when that's the picked person alone" {
  set_time_limit(5m)
  (town, across, down, picked) =
    each((698, 360, 640, Person.kasimir), (49, 640, 360, Person.runa), (65, 568, 260, Person.pia))
  pointer = each(Pointer.all)
  chart = Chart(town)
  tab = open_town(town: town, window: (across, down), has_touch: true, is_still: true)
  tab.set_frame_rate(4)
  way = css("[data-way={picked.name}]")
  tab.press_in(way, "enter")
  points = survey(tab)
  expect points.any(((_, drawn)) => drawn.size > 1)
  for i, (point, drawn) in points {
    // A crossing is slow to take back, so only some of those are tried.
    if drawn == [picked] and i % 8 != 0 { continue }
    tab.press_in(way, "enter")
    press_at(tab, pointer, point)
    if drawn == [picked] {
      expect tab.texts(css(".pin.beside .name")) == [picked.called]
      overwrite(tab, :walks, none)
    } else {
      expect tab.count(css(".pin.beside")) == 0
      expect drawn.any(person => {
        if chart.layout.start.can_cross(person) {
          tab.attribute(css("[data-way={person.name}]"), "aria-pressed") == "true"
        } else {
          tab.has_text(css(".caption"), chart.bridge_name(person))
        }
      })
    }
  }
}

test "a tap on the face next to a picked pin picks that person, and crosses nothing" {
  set_time_limit(120s)
  tab = open_town(town: 2, window: (360, 640), has_touch: true)
  tap_face(tab, :adler)
  tap_face(tab, :osip)
  expect tab.texts(css(".scene h2")) == ["Your steamer leaves at dawn"]
  expect tab.is_visible("Cross Sunday Bridge")
}

// No two bridges stand closer than those in town 1166. The others have neighbors side by side, one
// above the other and corner to corner.
test "whoever is picked, a tap on another face is about that person alone" {
  set_time_limit(3m)
  chart = Chart(each(1166, 2, 5, 35, 64))
  tab = open_town(town: chart.number, window: (360, 640), has_touch: true)
  for picked in chart.layout.start.choices() {
    for other in Person.all.filter(person => person != picked) {
      tab.press("escape")
      tap_face(tab, picked)
      expect tab.count(css(".picked [data-person={picked.name}]")) == 1
      tap_face(tab, other)
      expect tab.count(css(".pin.beside")) == 0
      expect tab.has_text(css(".caption"), chart.bridge_name(other))
    }
  }
}

test "each pin points at its own bridge, which lies from bank to bank" {
  set_time_limit(120s)
  chart = Chart(1736)
  tab = open_tab("/")
  sheet = tab.bounding_box(css(".sheet"))
  scale = sheet.width / 1000.0
  for i, person in Person.all {
    (from, to) = streets.deck(chart, person)
    middle = from.toward(to, 0.5).times(scale).plus(Point { x: sheet.x, y: sheet.y })
    pin = tab.bounding_box(css(".pin:has([data-person={person.name}])"))
    expect middle.distance_to(Point { x: pin.x + pin.width / 2.0, y: pin.y + pin.height }) < 12.0

    // The deck is 30 wide, so its box can be that much larger than the gap between its feet.
    deck = tab.bounding_box(css(".bridge:nth-child({i + 1}) .deck"))
    expect middle.distance_to(Point { x: deck.x + deck.width / 2.0, y: deck.y + deck.height / 2.0 })
      < 1.0
    expect 0.0 <= deck.width / scale - (to.x - from.x).abs() <= 30.5
  }
}

// Of all the towns, these have the bridges that are nearest to the top, the left and the right.
test "no pin is cut off, on a phone, a laptop or a large screen" {
  set_time_limit(120s)
  tab = open_tab("/?town={each(8976, 3152, 2274)}")
  for (across, down) in [(360, 640), (844, 390), (1366, 680), (1920, 1080)] {
    tab.resize(across, down)
    expect not tab.overflows_horizontally(css("html"))
    frame = tab.bounding_box(css(".map"))
    for person in Person.all {
      expect is_inside(tab.bounding_box(css(".name", text: person.called)), frame)
    }
  }
}

test "a picked pin at the edge of the map shows its whole label" {
  set_time_limit(120s)
  tab = open_town(town: 3, window: (390, 844), has_touch: true)
  tap_face(tab, :adler)
  label = tab.bounding_box(css(".picked .name"))
  expect label.x >= 0.0 and label.x + label.width <= 390.0
}

// Of all the towns, these put a bridge nearest to the top, and the longest name nearest to each
// side.
test "no label or toll is cut off, whatever state its pin is in" {
  set_time_limit(3m)
  (town, person) = each((8976, Person.tomas), (9283, Person.adler), (6831, Person.adler))
  route = full_walks(Chart(town).layout.start)
    .filter_map(walk => { walk.met.find(person).map(turn => walk.met[..turn].list()) })
  tab = open_town(town: town, window: (390, 844), has_touch: true, is_still: true)
  for earlier in route.min_by(people => people.size) else panic("everyone can be met") {
    say_goodbye(tab, earlier)
  }

  for (across, down) in [(360, 640), (390, 844), (667, 375), (1024, 768)] {
    tab.resize(across, down)
    tab.press("escape")
    expect_labels_in_frame(tab)
    tap_face(tab, person)
    expect tab.count(css(".picked")) == 1
    expect_labels_in_frame(tab)
  }

  // A pin is lifted while you stand beside it.
  tap_face(tab, person)
  expect tab.count(css(".pin.beside")) == 1
  tab.resize(360, 640)
  expect_labels_in_frame(tab)
}

fn expect_labels_in_frame(tab: BrowserTab) {
  frame = map_above_caption(tab)
  for label in tab.bounding_boxes(css(".name, .toll")) { expect is_inside(label, frame) }
}
