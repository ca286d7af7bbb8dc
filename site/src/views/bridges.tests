import test_tabs { BrowserTab, css, open_blank_tab, wait }

with test_tabs

fn open_phone(town: Int, across: Int, down: Int) -> BrowserTab {
  tab = open_blank_tab()
  tab.add_touch_screen()
  tab.resize(across, down)
  tab.visit("/?town={town}")
  tab
}

// Taps where the face is drawn, whatever may be lying over it.
fn tap_face(tab: BrowserTab, person: Person) {
  sheet = tab.bounding_box(css(".sheet"))
  face = tab.bounding_box(css(".pin [data-person={person.name}]"))
  middle = Point { x: face.x + face.width / 2.0 - sheet.x, y: face.y + face.height / 2.0 - sheet.y }
  tab.finger_down(css(".sheet"), middle.x, middle.y)
  tab.finger_up()
  wait(500ms)
}

test "a tap on the face next to a picked pin picks that person, and crosses nothing" {
  set_time_limit(120s)
  tab = open_phone(2, 360, 640)
  tap_face(tab, :adler)
  tap_face(tab, :osip)
  expect tab.texts(css(".scene h2")) == ["Your steamer leaves at dawn"]
  expect tab.is_visible("Cross Sunday Bridge")
}

// No two bridges stand closer than those in town 1166. The others have neighbors side by side, one
// above the other and corner to corner.
test "whoever is picked, a tap on another face is about that person alone" {
  set_time_limit(3m)
  chart = Chart(each(1166, 2, 5, 35, 64))
  tab = open_phone(chart.number, 360, 640)
  for picked in chart.layout.start.choices() {
    for other in Person.all.filter(person => person != picked) {
      tab.press("escape")
      tap_face(tab, picked)
      expect tab.count(css(".picked [data-person={picked.name}]")) == 1
      tap_face(tab, other)
      expect tab.count(css(".pin.beside")) == 0
      expect tab.has_text(css(".caption"), chart.bridge_name(other))
    }
  }
}

test "a picked pin at the edge of the map shows its whole label" {
  set_time_limit(120s)
  tab = open_phone(3, 390, 844)
  tap_face(tab, :adler)
  label = tab.bounding_box(css(".picked .name"))
  expect label.x >= 0.0 and label.x + label.width <= 390.0
}
