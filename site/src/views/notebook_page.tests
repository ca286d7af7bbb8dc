import test_tabs { BrowserTab, css, open_tab, role }
import ../helpers { secrets_in, troubles_in }
import ../page_helpers { cross_to, open_town, post_and_begin_again, say_goodbye, walk_past }
import ../script { trouble }
import ../storage_helpers { save_from_before_the_notebook, saved }

with test_tabs

const unmet: List<Text> = ["Not met yet"]

// The lines of each entry, in the order of Person.all.
fn read_notebook(tab: BrowserTab) -> List<List<Text>> {
  tab.click("Notebook")
  entries = Person.all.map(person => tab.texts(css("[data-entry={person.name}] > p")))
  tab.click("Walk")
  entries
}

test "an empty notebook has seven faces, and gives nothing away" {
  tab = open_tab("/")
  expect read_notebook(tab) == List.filled(7, unmet)
  tab.click("Notebook")
  expect Person.all.all(person => {
    tab.count(css("[data-entry={person.name}] [data-person={person.name}]")) == 1
  })

  // The door in Pia's description isn't the one that Osip keeps away from.
  shown = tab.screen().replace("the girl next door", "")
  expect secrets_in(shown) == [] and troubles_in(shown) == []
}

test "an entry grows with the walk, and reads the same in a town where nothing is carried" {
  tab = open_tab("/")
  cross_to(tab, :osip)
  expect read_notebook(tab)[2]
    == ["He has not been past your mother’s door since the night your father drowned."]
  tab.click("Just stay a while")
  osip: List<Text> = [trouble(:osip), "Gives: Father’s watch"]
  expect read_notebook(tab)[2] == osip
  tab.click("Walk on to Lantern Isle")
  cross_to(tab, :tomas)
  tab.click("Show Father’s watch")
  tomas: List<Text> = [trouble(:tomas), "Gives: Tomas is staying", "Put right by: Father’s watch"]
  expect read_notebook(tab) == [unmet, tomas, osip, unmet, unmet, unmet, unmet]

  tab.visit("/?town=2")
  expect read_notebook(tab) == [unmet, tomas, osip, unmet, unmet, unmet, unmet]
  cross_to(tab, :kasimir)
  expect tab.texts(css(".prompt")) == ["Just stay a while"]
}

fn whole_notebook() -> List<List<Text>> {
  Person.all.map(person => {
    [trouble(person), "Gives: {person.gives().title}", "Put right by: {person.needs().title}"]
  })
}

test "a posted letter adds a cure for someone never met, and two evenings fill the notebook" {
  tab = open_tab("/")
  walk_past(tab, [:kasimir, :tomas, :adler, :runa, :mam])
  tab.click("Pass on: Mam’s plum cake")
  tab.click("Pass on: Miss Adler is losing her sight")
  expect read_notebook(tab).map(lines => lines.size) == [2, 2, 1, 2, 1, 2, 2]
  post_and_begin_again(tab)
  entries = read_notebook(tab)
  expect entries[2] == ["Not met yet", "Put right by: Mam’s plum cake"]
  expect entries[4] == ["Not met yet", "Put right by: Miss Adler is losing her sight"]

  say_goodbye(tab, :osip)
  say_goodbye(tab, :tomas, topic: "Show Father’s watch")
  say_goodbye(tab, :pia)
  say_goodbye(tab, :kasimir, topic: "Unfold Pia’s drawing")
  say_goodbye(tab, :runa, topic: "Tell how your fare was paid")
  say_goodbye(tab, :mam, topic: "Say that Tomas is staying")
  tab.click("Pass on: Runa’s unused ticket")
  post_and_begin_again(tab)
  expect read_notebook(tab) == whole_notebook()
  expect saved(tab, :walks) == save_from_before_the_notebook()
}

test "a save from before the notebook fills it too, with no warning of damage" {
  tab = open_town(has_full_notebook: true)
  expect read_notebook(tab) == whole_notebook()
  expect tab.count(css(".toast")) == 0
}

test "on a phone, the four screens' names show whole, and the notebook doesn't scroll sideways" {
  set_time_limit(120s)
  tab = open_town(has_full_notebook: true)
  tab.click("Notebook")
  expect tab.texts(role(:tab)) == ["Walk", "Atlas", "Notebook", "Towns"]
  for (across, down) in [(360, 640), (320, 568), (640, 360)] {
    tab.resize(across, down)
    for part in ["html", ".album", ".masthead", "[role=tablist]"] {
      expect not tab.overflows_horizontally(css(part))
    }

    title = tab.bounding_box(css("h1"))
    for name in tab.bounding_boxes(role(:tab)) {
      expect name.x >= title.x + title.width and name.x + name.width <= F64(across)
    }
  }
}
