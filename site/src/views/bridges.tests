import test_tabs { BrowserTab, css, open_blank_tab, wait }

with test_tabs

fn open_phone(town: Int, across: Int, down: Int) -> BrowserTab {
  tab = open_blank_tab()
  tab.add_touch_screen()
  tab.resize(across, down)
  tab.visit("/?town={town}")
  tab
}

// Taps where the face is drawn, whatever may be lying over it.
fn tap_face(tab: BrowserTab, person: Person) {
  sheet = tab.bounding_box(css(".sheet"))
  face = tab.bounding_box(css(".pin [data-person={person.name}]"))
  middle = Point { x: face.x + face.width / 2.0 - sheet.x, y: face.y + face.height / 2.0 - sheet.y }
  tab.finger_down(css(".sheet"), middle.x, middle.y)
  tab.finger_up()
  wait(1s)
}

test "a tap on the face next to a picked pin picks that person, and crosses nothing" {
  set_time_limit(120s)
  tab = open_phone(2, 360, 640)
  tap_face(tab, :adler)
  tap_face(tab, :osip)
  expect tab.texts(css(".scene h2")) == ["Your steamer leaves at dawn"]
  expect tab.is_visible("Cross Sunday Bridge")
}
