import test_tabs { BrowserTab, css, open_blank_tab, wait }
import ../endings { full_walks }
import ../page_helpers { say_goodbye }

with test_tabs

fn open_phone(town: Int, across: Int, down: Int) -> BrowserTab {
  tab = open_blank_tab()
  tab.add_touch_screen()
  tab.resize(across, down)
  tab.visit("/?town={town}")
  tab
}

// Taps where the face is drawn, whatever may be lying over it.
fn tap_face(tab: BrowserTab, person: Person) {
  sheet = tab.bounding_box(css(".sheet"))
  face = tab.bounding_box(css(".pin [data-person={person.name}]"))
  middle = Point { x: face.x + face.width / 2.0 - sheet.x, y: face.y + face.height / 2.0 - sheet.y }
  tab.finger_down(css(".sheet"), middle.x, middle.y)
  tab.finger_up()
  wait(500ms)
}

test "a tap on the face next to a picked pin picks that person, and crosses nothing" {
  set_time_limit(120s)
  tab = open_phone(2, 360, 640)
  tap_face(tab, :adler)
  tap_face(tab, :osip)
  expect tab.texts(css(".scene h2")) == ["Your steamer leaves at dawn"]
  expect tab.is_visible("Cross Sunday Bridge")
}

// No two bridges stand closer than those in town 1166. The others have neighbors side by side, one
// above the other and corner to corner.
test "whoever is picked, a tap on another face is about that person alone" {
  set_time_limit(3m)
  chart = Chart(each(1166, 2, 5, 35, 64))
  tab = open_phone(chart.number, 360, 640)
  for picked in chart.layout.start.choices() {
    for other in Person.all.filter(person => person != picked) {
      tab.press("escape")
      tap_face(tab, picked)
      expect tab.count(css(".picked [data-person={picked.name}]")) == 1
      tap_face(tab, other)
      expect tab.count(css(".pin.beside")) == 0
      expect tab.has_text(css(".caption"), chart.bridge_name(other))
    }
  }
}

test "a picked pin at the edge of the map shows its whole label" {
  set_time_limit(120s)
  tab = open_phone(3, 390, 844)
  tap_face(tab, :adler)
  label = tab.bounding_box(css(".picked .name"))
  expect label.x >= 0.0 and label.x + label.width <= 390.0
}

// Of all the towns, these put a bridge nearest to the top, and the longest name nearest to each
// side.
test "no label or toll is cut off, whatever state its pin is in" {
  set_time_limit(3m)
  (town, person) = each((8976, Person.tomas), (9283, Person.adler), (6831, Person.adler))
  route = full_walks(Chart(town).layout.start)
    .filter_map(walk => { walk.met.find(person).map(turn => walk.met[..turn].list()) })
  tab = open_phone(town, 390, 844)
  tab.set_reduced_motion(true)
  for earlier in route.min_by(people => people.size) else panic("everyone can be met") {
    say_goodbye(tab, earlier.called)
  }

  for (across, down) in [(360, 640), (390, 844), (667, 375), (1024, 768)] {
    tab.resize(across, down)
    tab.press("escape")
    expect_labels_in_frame(tab)
    tap_face(tab, person)
    expect tab.count(css(".picked")) == 1
    expect_labels_in_frame(tab)
  }

  // A pin is lifted while you stand beside it.
  tap_face(tab, person)
  expect tab.count(css(".pin.beside")) == 1
  tab.resize(360, 640)
  expect_labels_in_frame(tab)
}

fn expect_labels_in_frame(tab: BrowserTab) {
  frame = tab.bounding_box(css(".map"))
  caption = tab.bounding_box(css(".caption"))
  for label in tab.bounding_boxes(css(".name, .toll")) {
    expect label.x >= frame.x and label.x + label.width <= frame.x + frame.width
    expect label.y >= frame.y and label.y + label.height <= caption.y
  }
}
