import test_tabs { css, open_tab }
import ./endings { full_walks }
import ./helpers { secrets_in }
import ./layout_helpers { press_part }
import ./map/chart { Chart }
import ./page_helpers { cross_to, in_letter, laptop, open_town, say_goodbye, walk_past }
import ./people { Gift, Person }
import ./storage_helpers { has_saved }
import ./walk { Walk }

with test_tabs

test "the evening in README.md goes as it's shown there" {
  set_time_limit(120s)
  tab = open_town(window: laptop)
  press_part(tab, :mouse, :osip, ".head")
  expect tab.texts(css(".caption"))
    == ["Crossing Herring Bridge to Osip would put nobody out of reach."]
  press_part(tab, :mouse, :osip, ".head")
  tab.click("Just stay a while")
  expect tab.texts(css(".received b")) == ["Father’s watch"]
  tab.click("Walk on to Lantern Isle")
  press_part(tab, :mouse, :runa, ".head")
  expect tab.texts(css("[data-way=runa] .cost"))
    == ["Puts Tomas, Miss Adler, Pia and Kasimir out of reach"]
  for button in ["Cross Iron Bridge", "Just stay a while", "Walk on to Old Market"] {
    tab.click(button)
  }

  say_goodbye(tab, :mam)
  expect tab.is_visible("There are no more bridges") and tab.count(css(".letter")) == 4
  tab.click(css(in_letter(:tomas, ".subject"), text: "Pass on: Father’s watch"))
  tab.click("Post all 4 letters")
  expect tab.is_visible("3 goodbyes, 4 letters, 1 thing put right")
  tab.click("Open the atlas")
  expect tab.texts(css(".figures dd"))[0] == "1 of 10"
}

test "a walk can be played from the keyboard" {
  tab = open_tab("/")
  for key in ["tab", "enter"] { tab.press(key) }
  expect tab.texts(css(".caption"))
    == ["Crossing Herring Bridge to Osip would put nobody out of reach."]
  for key in ["tab", "tab", "tab", "enter", "tab", "enter", "tab", "enter"] { tab.press(key) }
  expect tab.texts(css(".district.here")) == ["Lantern Isle"]
  expect tab.is_focused(css(".scene h2"))
}

test "a double click takes one step, and not the one that lands under it" {
  set_time_limit(120s)
  tab = open_tab("/")
  tab.resize(1280, 900)
  walk_past(tab, [:osip, :tomas, :adler, :kasimir])
  cross_to(tab, :pia)

  topic = "Tell how your fare was paid"
  clicked_at = tab.bounding_box(topic).y + 4.0
  tab.point_at(topic, 100, 4)
  tab.double_click(topic)
  expect tab.texts(css(".received b")) == ["Pia’s drawing of the town"]

  // The next step's button is under the pointer, so the second click did land on it.
  next_step = tab.bounding_box("Walk on to Coopers’ Yard")
  expect next_step.y < clicked_at < next_step.y + next_step.height
}

// Whether any order of the remaining bridges gets there, found without the page's own search.
fn is_reachable(walk: Walk, person: Person) -> Bool {
  full_walks(walk).any(whole => whole.met.has(person))
}

fn names(people: [Person]) -> List<Text> { people.map(person => "{person.called}") }

test "in other towns too, every screen keeps the rules" {
  set_time_limit(120s)
  number = each(2, 5, 11, 2873)
  tab = open_tab("/?town={number}")
  var walk = Chart(number).layout.start, gathered = List<Gift>()
  while not walk.choices().is_empty() {
    choices = walk.choices()
    for person in choices {
      tab.hover(css("[data-way={person.name}]"))
      onward = walk.across(person) else panic("a choice can be crossed")
      lost = onward.missed()
        .filter(other => is_reachable(walk, other) and not is_reachable(onward, other))
      expect tab.texts(css(".pin.at_stake .name")) == names(lost)
    }

    next = choices[(number + walk.met.size) % choices.size]
    cross_to(tab, next)
    expect secrets_in(tab.screen()).all(gift => gathered.has(gift))
    tab.click(css(".topics .option:first-child"))
    gathered.push(next.gives())
    expect secrets_in(tab.screen()).all(gift => gathered.has(gift))
    tab.click(css(".actions .primary"))
    walk = walk.across(next) else panic("a choice can be crossed")
  }

  expect tab.texts(css(".address")).map(line => "{line.cut(',').0}")
    == walk.missed().map(person => "To {person.called}")
  expect secrets_in(tab.screen()).all(gift => gathered.has(gift))
}

test "clicking about at random breaks nothing" {
  set_time_limit(5m)
  tab = open_tab("/")
  tab.run_random_steps(150)
}

test "leaving the Walk screen takes back a pick, so the next click doesn't cross" {
  set_time_limit(120s)
  tab = open_town(window: laptop)
  tab.click(css("[data-way=kasimir]"))
  expect tab.texts(css(".actions button")) == ["Cross Laundry Bridge"]
  tab.click("Notebook")
  tab.click("Walk")
  expect tab.texts(css(".actions button")) == ["Choose a bridge"] and not has_saved(tab, :walks)
  press_part(tab, :mouse, :kasimir, ".head")
  expect tab.texts(css(".actions button")) == ["Cross Laundry Bridge"]
  expect tab.texts(css(".scene h2")) == ["Your steamer leaves at dawn"]
}
