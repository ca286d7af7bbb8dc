import test_tabs { BoundingBox, BrowserTab, css, open_tab, wait }
import ../layout_helpers { Pointer, middle_of, press_at, tap_face }
import ../map/chart { Chart }
import ../map/point { Point }
import ../page_helpers { end_walk_early, open_town, say_goodbye, walk_past }
import ../plan_helpers { add_to_plan, make_long_plan }

with test_tabs

test "a crossing takes two steps, and Escape takes back the first" {
  tab = open_tab("/")
  expect tab.texts(css(".way .route")) == [
    "Herring Bridge to Lantern Isle",
    "Smiths’ Bridge to Coopers’ Yard",
    "Laundry Bridge to Lantern Isle",
  ]
  tab.click(css("[data-way=pia]"))
  expect tab.is_visible("Cross Smiths’ Bridge")
  tab.press("escape")
  expect tab.is_disabled("Choose a bridge")
  tab.click(css("[data-way=osip]"))
  tab.click("Cross Herring Bridge")
  expect tab.texts(css(".pin.beside .name")) == ["Osip"]
}

fn lines_of(tab: BrowserTab, person: Person) -> List<Text> {
  tab.texts(css("[data-way={person.name}] .cost, [data-way={person.name}] .room"))
}

fn warned_of_room(tab: BrowserTab) -> List<Person> {
  Person.all.filter(person => tab.count(css("[data-way={person.name}] .room.dear")) == 1)
}

test "a crossing that puts nobody out of reach still warns that it costs a goodbye" {
  tab = open_tab("/")
  walk_past(tab, [:osip, :tomas])
  expect lines_of(tab, :pia) == ["Puts nobody out of reach", "Leaves room for 6 goodbyes in all"]
  expect lines_of(tab, :adler)
    == ["Puts nobody out of reach", "Leaves room for 5 goodbyes in all, where another way leaves 6"]
  expect warned_of_room(tab) == [:adler] and tab.count(css(".cost.dear")) == 0
}

test "ways that leave the same room don't warn of it, though six is no longer possible" {
  tab = open_tab("/")
  walk_past(tab, [:osip, :tomas, :adler])
  expect lines_of(tab, :kasimir)
    == ["Puts Mam and Runa out of reach", "Leaves room for 5 goodbyes in all"]
  expect lines_of(tab, :runa)
    == ["Puts Pia and Kasimir out of reach", "Leaves room for 5 goodbyes in all"]
  expect warned_of_room(tab) == [] and tab.count(css(".cost.dear")) == 2
}

test "a crossing that loses someone can still leave the most room" {
  tab = open_tab("/?town=2")
  say_goodbye(tab, :kasimir)
  expect lines_of(tab, :pia) == ["Puts Tomas out of reach", "Leaves room for 6 goodbyes in all"]
  expect lines_of(tab, :tomas)[1] == "Leaves room for 2 goodbyes in all, where another way leaves 6"
  expect warned_of_room(tab) == [:tomas]
}

test "a first crossing can leave room for just its own goodbye" {
  tab = open_tab("/?town=6")
  expect tab.texts(css(".way b")) == ["Mam", "Osip", "Pia"]
  expect tab.texts(css(".room")) == [
    "Leaves room for 6 goodbyes in all",
    "Leaves room for 1 goodbye in all, where another way leaves 6",
    "Leaves room for 6 goodbyes in all",
  ]
}

test "ending the walk early asks first, and then writes to everyone who's left" {
  tab = open_tab("/")
  expect not tab.is_visible("End the walk here")
  walk_past(tab, [:pia, :tomas])
  tab.click("End the walk here")
  expect tab.is_visible("You would write to Mam, Osip, Miss Adler, Kasimir and Runa instead.")
  tab.click("Keep walking")
  expect tab.texts(css(".scene h2")) == ["Which way now?"]
  end_walk_early(tab)
  expect tab.texts(css(".scene h2")) == ["You go no further"]
  expect tab.count(css(".letter")) == 5
}

test "a question about ending the walk doesn't apply once another tab has walked on" {
  (one, other) = (open_tab("/"), open_tab("/"))
  say_goodbye(one, :osip)
  one.click("End the walk here")
  say_goodbye(other, :kasimir)
  one.click("Sit down and write")
  expect one.texts(css(".scene h2")) == ["Which way now?"]
}

// Their name and their line about the plan show above the button, with nobody else's line between.
fn expect_way_in_view(tab: BrowserTab, person: Person) {
  (scene, footer) = (tab.bounding_box(css(".scene")), tab.bounding_box(css(".actions")))
  expect footer.y + footer.height <= scene.y + scene.height + 0.5
  name = tab.bounding_box(css("[data-way={person.name}] b"))
  line = tab.bounding_box(css("[data-way={person.name}] .advice"))
  expect scene.y <= name.y and line.y + line.height <= footer.y
  expect not tab.bounding_boxes(css(".advice")).any(other => line.y < other.y < footer.y)
}

test "a tap on a face brings that person's way into view, from below or from above" {
  set_time_limit(120s)
  tab = open_town(window: (360, 640), has_touch: true, has_full_notebook: true)
  add_to_plan(tab, people: [:pia, :kasimir])
  say_goodbye(tab, :osip)
  map = tab.bounding_box(css(".map"))
  tap_face(tab, :kasimir)
  expect tab.is_visible("Cross Laundry Bridge")
  expect tab.texts(css("[data-way=kasimir] .advice")) == ["Gives up your plan"]
  expect_way_in_view(tab, :kasimir)
  tap_face(tab, :adler)
  expect tab.texts(css("[data-way=adler] .advice")) == ["Keeps to your plan"]
  expect_way_in_view(tab, :adler)

  // Runa's crossing would lose Tomas, so his pin isn't lit when it's tapped.
  tap_face(tab, :runa)
  tap_face(tab, :tomas)
  expect_way_in_view(tab, :tomas)

  // Mam has no way from here.
  ways = tab.bounding_box(css(".options"))
  tap_face(tab, :mam)
  expect tab.bounding_box(css(".options")) == ways and tab.bounding_box(css(".map")) == map
}

test "a tapped way comes into view even when a long plan and full pockets leave little room" {
  set_time_limit(5m)
  (across, down) = each((360, 640), (640, 360))
  tab = open_town(window: (across, down), has_touch: true, is_still: true, has_full_notebook: true)
  make_long_plan(tab)
  var walk = Chart(1736).layout.start
  for next in [Person.osip, :tomas, :pia, :kasimir, :runa] {
    for person in walk.choices().reversed() {
      tap_face(tab, person)
      expect_way_in_view(tab, person)
    }

    topic = if next is :osip | :pia { "Just stay a while" } else { next.needs().prompt }
    say_goodbye(tab, next, topic: topic)
    walk = walk.across(next) else panic("the route is open")
  }
}

// Scrolls the panel until this person's name is so far above its foot.
fn scroll_name_to(tab: BrowserTab, person: Person, above_foot: F64) {
  scene = tab.bounding_box(css(".scene"))
  name = tab.bounding_box(css("[data-way={person.name}] b"))
  tab.scroll_by(css(".scene"), 0.0, name.y + name.height + above_foot - scene.y - scene.height)
  wait(500ms)
}

test "a tap on a way at the foot of the panel leaves it in view, and one in view stays put" {
  set_time_limit(120s)
  tab = open_town(window: (360, 640), has_touch: true, has_full_notebook: true)
  add_to_plan(tab, people: [:pia, :kasimir])
  say_goodbye(tab, :osip)
  scroll_name_to(tab, :kasimir, 2.0)
  map = tab.bounding_box(css(".map"))
  press_at(tab, :finger, middle_of(tab.bounding_box(css("[data-way=kasimir] b"))))
  expect tab.is_visible("Cross Laundry Bridge")
  expect tab.texts(css("[data-way=kasimir] .advice")) == ["Gives up your plan"]
  expect_way_in_view(tab, :kasimir)
  expect tab.bounding_box(css(".map")) == map

  tab.resize(1280, 900)
  tab.reload()
  ways = tab.bounding_box(css(".options"))
  tab.click(css("[data-way=tomas]"))
  expect tab.is_visible("Cross High Bridge") and tab.bounding_box(css(".options")) == ways
}

// Picks a way by the middle of what shows of it, or by the keyboard if there's no pointer.
fn pick_in_panel(tab: BrowserTab, pointer: Pointer?, way: BoundingBox, scene: BoundingBox) {
  (top, bottom) = (max(way.y, scene.y), min(way.y + way.height, scene.y + scene.height))
  if pointer is some(device) {
    press_at(tab, device, Point { x: middle_of(way).x, y: (top + bottom) / 2.0 })
  } else {
    tab.press("enter")
  }
}

// With the longer plan, a way on a phone is taller than the room above the button.
test "wherever the panel is scrolled to, a picked way can be read, and moves only if it must" {
  set_time_limit(5m)
  (across, down, has_long_plan) = each((360, 640, false), (640, 360, true), (1280, 700, true))
  pointer: Pointer? = each(some(Pointer.finger), some(Pointer.mouse), none)
  tab = open_town(window: (across, down), has_touch: true, is_still: true, has_full_notebook: true)
  if has_long_plan { make_long_plan(tab) } else { add_to_plan(tab, people: [:pia, :kasimir]) }
  tab.set_frame_rate(4)
  say_goodbye(tab, :osip)
  scene = tab.bounding_box(css(".scene"))
  for person in [Person.tomas, :kasimir, :runa] {
    target = "[data-way={person.name}]"
    for above_foot in [-15.0, 30.0, 110.0, 150.0, scene.height, scene.height + 50.0] {
      tab.press("escape")
      tab.focus(css(target))
      scroll_name_to(tab, person, above_foot)
      way = tab.bounding_box(css(target))
      if not way.overlaps(scene) { continue }
      pick_in_panel(tab, pointer, way, scene)
      expect tab.attribute(css(target), "aria-pressed") == "true"
      footer = tab.bounding_box(css(".actions"))
      for line in tab.bounding_boxes(css("{target} :is(b, .advice)")) {
        expect scene.y <= line.y and line.y + line.height <= footer.y
      }

      if scene.y <= way.y and way.y + way.height <= footer.y {
        expect tab.bounding_box(css(target)) == way
      }
    }
  }
}
