import test_tabs { BrowserTab, css, open_tab }
import ../page_helpers { say_goodbye, walk_past }

with test_tabs

fn lines_of(tab: BrowserTab, person: Person) -> List<Text> {
  tab.texts(css("[data-way={person.name}] .cost, [data-way={person.name}] .room"))
}

fn warned_of_room(tab: BrowserTab) -> List<Person> {
  Person.all.filter(person => tab.count(css("[data-way={person.name}] .room.dear")) == 1)
}

test "a crossing that puts nobody out of reach still warns that it costs a goodbye" {
  tab = open_tab("/")
  walk_past(tab, [:osip, :tomas])
  expect lines_of(tab, :pia) == ["Puts nobody out of reach", "Leaves room for 6 goodbyes in all"]
  expect lines_of(tab, :adler)
    == ["Puts nobody out of reach", "Leaves room for 5 goodbyes in all, where another way leaves 6"]
  expect warned_of_room(tab) == [:adler] and tab.count(css(".cost.dear")) == 0
}

test "ways that leave the same room don't warn of it, though six is no longer possible" {
  tab = open_tab("/")
  walk_past(tab, [:osip, :tomas, :adler])
  expect lines_of(tab, :kasimir)
    == ["Puts Mam and Runa out of reach", "Leaves room for 5 goodbyes in all"]
  expect lines_of(tab, :runa)
    == ["Puts Pia and Kasimir out of reach", "Leaves room for 5 goodbyes in all"]
  expect warned_of_room(tab) == [] and tab.count(css(".cost.dear")) == 2
}

test "a crossing that loses someone can still leave the most room" {
  tab = open_tab("/?town=2")
  say_goodbye(tab, :kasimir)
  expect lines_of(tab, :pia) == ["Puts Tomas out of reach", "Leaves room for 6 goodbyes in all"]
  expect lines_of(tab, :tomas)[1] == "Leaves room for 2 goodbyes in all, where another way leaves 6"
  expect warned_of_room(tab) == [:tomas]
}

test "a first crossing can leave room for just its own goodbye" {
  tab = open_tab("/?town=6")
  expect tab.texts(css(".way b")) == ["Mam", "Osip", "Pia"]
  expect tab.texts(css(".room")) == [
    "Leaves room for 6 goodbyes in all",
    "Leaves room for 1 goodbye in all, where another way leaves 6",
    "Leaves room for 6 goodbyes in all",
  ]
}
