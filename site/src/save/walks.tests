import test_tabs { BrowserTab, css, open_tab }
import ../evening { Letter }
import ../helpers { play_all }
import ../journal { Move }
import ../page_helpers {
  cross_first_way, cross_to, laptop, open_town, post_and_begin_again, walk_past,
}
import ../people { Person }
import ../storage_helpers { copy_of_walks, reload_with, reload_with_damage, saved }

fn play(edit journals: Journals, town: TownNumber, moves: [Move]) {
  play_all(edit journals, town, Chart(town).layout.start, moves)
}

fn short_evening(person: Person) -> List<Move> {
  [:cross(person), :bring_up(none), :walk_on, :stop, :post, :begin_again]
}

// Town 1736 has two evenings behind it and a third under way. Town 2 has a first goodbye begun.
fn two_towns() -> Journals {
  var journals = Journals()
  play(edit journals, 1736, short_evening(:osip) + short_evening(:pia))
  play(edit journals, 1736, [:cross(:kasimir), :bring_up(none)])
  play(edit journals, 2, [:cross(Chart(2).layout.start.choices()[0])])
  journals
}

// Reads the save after one part of it has been overwritten.
fn read_with(part: Str, damage: Str) -> Journals {
  text = json.encode(two_towns())
  (before, after) = text.cut_text(part)
  damaged = before + damage + (after else panic("the save has that part"))
  read_walks(damaged) else panic("some of the save can be read")
}

fn routes(journals: Journals, town: TownNumber) -> List<List<Person>> {
  journal = journals.open(town, Chart(town).layout.start)
  (journal.past + [journal.tonight]).map(evening => evening.walk.met)
}

test "a sound save is read whole, and salvaging it would lose nothing either" {
  text = json.encode(two_towns())
  expect read_walks(text) == two_towns() and salvage(text) == two_towns()
}

test "a save that's only laid out differently is sound, but one that lacks a field isn't" {
  text = json.encode(two_towns())
  expect read_walks(json.pretty(text)) == two_towns() and not are_walks_damaged(json.pretty(text))
  lacking = text.replace(each(`"subject":"apology",`, `,"postscript":""`), "")
  expect are_walks_damaged(lacking)
  expect routes(read_walks(lacking) else Journals(), 1736) == [[:kasimir]]
}

test "a bad evening in one town leaves the other towns alone" {
  found = read_with(`"greeting"`, `"posted"`)
  expect found.by_town.get(1736) == two_towns().by_town.get(1736)
  expect routes(found, 2) == [[]] and found.latest == 2
}

test "a bad evening tonight leaves the town's atlas" {
  expect routes(read_with(`"parting"`, `"posted"`), 1736) == [[:osip], [:pia], []]
}

test "a past evening that's unreadable, unfinished or from another town is the only one lost" {
  (part, damage) = each(
    (`["osip"]`, `["nobody"]`),
    (`["osip"]`, `["mam"]`),
    (`"posted"`, `"writing"`),
    (`"one_end":3,"other_end":4`, `"one_end":4,"other_end":3`),
  )
  found = read_with(part, damage)
  expect routes(found, 1736) == [[:pia], [:kasimir]]
  expect found.by_town.get(2) == two_towns().by_town.get(2)
}

test "a journal under a wrong number doesn't displace another" {
  found = read_with(`[2,{`, each(`[0,{`, `["two",{`, `[1736,{`))
  expect found.by_town.keys() == [1736]
  expect found.by_town.get(1736) == two_towns().by_town.get(1736)
}

test "a bad note of the latest town loses no walk" {
  found = read_with(`"latest":2`, `"latest":0`)
  expect found.by_town == two_towns().by_town and found.latest is none
}

test "whichever character is damaged, at most one town is touched while the save is still JSON" {
  set_time_limit(120s)
  whole = two_towns()
  text = json.encode(whole)
  for at in (text.find_bytes("1736") else panic("the town is saved"))..text.size {
    damaged = "{text[..at]}{if text[at] == '1' { 2 } else { 1 }}{text[at + 1..]}"
    if json.find_error(damaged, false) is not none { continue }
    found = read_walks(damaged) else panic("it's still JSON")
    expect whole.by_town.count((town, journal) => found.by_town.get(town) != journal) <= 1
  }
}

test "text that isn't a save gives nothing" {
  expect read_walks(each("", "[", "[]", "7", `{"by_town": 3}`)) is none
}

test "a save that has lost its last few characters keeps its atlas" {
  text = json.encode(two_towns())
  expect read_walks(text[..text.size - 5])?.by_town == two_towns().by_town
}

test "wherever a save breaks off, it keeps the evenings before that, and invents none" {
  set_time_limit(120s)
  var whole = Journals()
  letter = Letter { to: :runa, subject: :memory, postscript: "Größe \{1}, “ja”" }
  play(edit whole, 1736, [:cross(:osip), :bring_up(none), :walk_on, :stop, :rewrite(letter), :post])
  play(edit whole, 1736, [:begin_again, :cross(:pia), :bring_up(none), :walk_on])
  play(edit whole, 2, [:cross(Chart(2).layout.start.choices()[0])])
  text = json.encode(whole)
  garbage = each("", "\0\0\0", "\0\0\0\"latest\":2}")
  for size in 0..text.size {
    remains = text.first_bytes(size)
    kept = evenings_in(read_walks(remains + garbage) else Journals())
    expect kept == evenings_in(whole).filter(evening => remains.contains(json.encode(evening)))
  }
}

// Leaves out a walk that hasn't begun, since there's nothing in it to lose.
fn evenings_in(journals: Journals) -> List<Evening> {
  journals.by_town.values()
    .flat_map(journal => journal.past + [journal.tonight])
    .filter(evening => not evening.walk.met.is_empty())
}

const warning = "Some of your saved walks couldn’t be read"

// Each name and word in a save, in its quotes.
fn words_in(text: Str) -> List<Text> {
  pieces = text.split('"').list()
  words = Set.of(List.filled_by(pieces.size / 2, i => "\"{pieces[2 * i + 1]}\""))
  words.keys().filter(word => word != `""`)
}

test "when damage loses an evening, the next move keeps a copy of the text" with test_tabs {
  text = json.encode(two_towns())
  damaged = each(
    "[",
    "{text[..text.size / 2]}",
    text.replace(`"tonight":`, `"tonight"?`),
    text.replace("past", "pest"),
    text.replace("kasimir", "nobody"),
    text.replace(`,"postscript":""`, ""),
  )
  tab = open_tab("/?town=5")
  reload_with(tab, :walks, damaged)
  cross_first_way(tab)
  expect saved(tab, :walks) != damaged
  expect ["unread", "replaced"].any(name => copy_of_walks(tab, name) == damaged)
}

test "whichever word of a save is damaged, the page says so" with test_tabs {
  set_time_limit(120s)
  text = json.encode(two_towns())
  tab = open_tab("/")
  reload_with(tab, :walks, text)
  expect not tab.has_text(css("body"), warning)
  misspelled = words_in(text).map(word => text.replace(word, word.upper_ascii()))
  for damaged in misspelled + ["[", "7", text[..text.size / 2]] {
    reload_with(tab, :walks, damaged)
    expect tab.has_text(css("body"), warning)
  }

  // The next move writes a sound save, and then there's nothing more to say.
  cross_to(tab, :osip)
  tab.reload()
  expect not tab.has_text(css("body"), warning)
}

fn post_the_ticket(tab: BrowserTab, postscript: Str) {
  walk_past(tab, [:osip, :tomas, :pia, :kasimir, :runa, :mam])
  tab.click(css(".subject", showing: "Pass on"))
  tab.type("Postscript to Miss Adler", postscript)
  post_and_begin_again(tab)
}

// All that each walk in the atlas shows, once it's opened.
fn recollections(tab: BrowserTab) -> List<Text> {
  tab.click("Atlas")
  var shown = List<Text>()
  for title in tab.texts(css(".found b")) {
    tab.click(css(".found b", text: title))
    shown.push(tab.texts(css(".recollection > :is(header, .spread, .letter)")).join(" "))
    tab.click("Close")
  }

  shown
}

test "a damaged letter doesn't come back changed" with test_tabs {
  (part, damage) = each((`cat"`, "cat"), (`"subject"`, `"ubject"`), (`"postscript"`, `"ostscript"`))
  tab = open_tab("/")
  post_the_ticket(tab, "Feed the cat")
  expect recollections(tab).size == 1
  reload_with_damage(tab, part, damage)
  expect tab.has_text(css("body"), warning)
  expect recollections(tab) == []
}

test "a postscript that looks like an evening's end outlasts damage to a later one" with test_tabs {
  tab = open_tab("/")
  post_the_ticket(tab, `Mind the "]}" stairs`)
  walk_past(tab, [:osip, :runa, :mam])
  tab.type("Postscript to Pia", "Feed the cat")
  post_and_begin_again(tab)
  tab.reload()
  expect not tab.has_text(css("body"), warning)
  posted = recollections(tab)
  expect posted.size == 2
  expect posted[0].ends_with(`P.S. Mind the "]}" stairs`)
    and posted[1].contains("P.S. Feed the cat ")
  reload_with_damage(tab, `cat"`, "cat")
  expect tab.has_text(css("body"), warning)
  expect recollections(tab) == [posted[0]]
}

// An evening that's posted, and one whose letters are being written, and then another town's. The
// postscript is in the last letter of each, where it's nearest to the evening's end.
fn with_postscript(postscript: Str) -> Journals {
  letter = Letter { to: :runa, subject: :memory, postscript }
  var journals = Journals()
  for (person, ending) in [(Person.osip, [Move.post, :begin_again].list()), (:pia, [])] {
    play(edit journals, 1736, [:cross(person), :bring_up(none), :walk_on, :stop, :rewrite(letter)])
    play(edit journals, 1736, ending)
  }

  play(edit journals, 2, [:cross(Chart(2).layout.start.choices()[0])])
  journals
}

// Loses the character at this place, or all from there on, or has a quote there.
fn expect_exact_or_dropped(whole: Journals, text: Str, at: Size) {
  played = evenings_in(whole)
  (before, rest) = (text[..at], text[at + 1..])
  earlier = played.filter(evening => before.contains(json.encode(evening)))
  for i, damaged in [before + rest, "{before}", "{before}\"{rest}", "{before}\"{text[at..]}"] {
    is_sound = json.try_decode<Journals>(damaged).map(found => json.encode(found)) == damaged
    if is_sound { continue }
    kept = evenings_in(read_walks(damaged) else Journals())
    expect are_walks_damaged(damaged)
    expect kept.all(evening => played.has(evening))

    // A stray quote just after an evening can make it look cut short, but a loss never does.
    if i < 2 { expect earlier.all(evening => kept.has(evening)) }
  }
}

test "wherever a save is damaged, each evening comes back as it was played or not at all" {
  set_time_limit(120s)
  whole = with_postscript(each("Feed the cat", `a"}]} b"}]},{"walk":\`))
  text = json.encode(whole)
  for at in 0..text.size { expect_exact_or_dropped(whole, text, at) }
}

table Scrap    | text: Str {
  word         | "cat"
  quote        | `"`
  backslash    | `\`
  list_end     | "]}"
  letters_end  | `"}]}`
  next_evening | `,{"walk":`
  journal_end  | `}],[2,{`
}

type Scraps = List<Scrap> where it.size <= 4

test "nor can damage to any postscript pass for the end of its evening" (scraps: Scraps) {
  postscript = "<{scraps.map(scrap => scrap.text).join("")}>"
  whole = with_postscript(postscript)
  text = json.encode(whole)
  expect read_walks(text) == whole and not are_walks_damaged(text)
  for from in [text.find('<'), text.find_last('<')] {
    start = from else panic("the postscript is saved")
    for at in start - 1..start + json.quote(postscript).size + 3 {
      expect_exact_or_dropped(whole, text, at)
    }
  }
}

test "a quote that's lost early in the walks loses the later towns too" with test_tabs {
  tab = open_town(window: laptop)
  walk_past(tab, [:osip, :runa, :mam])
  tab.visit("/?town=2")
  cross_to(tab, :mam)
  (before, after) = saved(tab, :walks).cut_text(`osip"`)
  reload_with(tab, :walks, before + "osip" + (after else panic("Osip was met")))
  expect tab.has_text(css("body"), warning)
  expect tab.texts(css(".scene h2")) == ["Your steamer leaves at dawn"]
  tab.visit("/?town=1736")
  expect tab.texts(css(".scene h2")) == ["Your steamer leaves at dawn"]
}
