import ../evening { Letter }
import ../helpers { play_in_town, short_walk, two_towns }
import ../journal { Move }
import ../people { Person }

// Reads the save after one part of it has been overwritten.
fn read_with(part: Str, damage: Str) -> Journals {
  text = json.encode(two_towns())
  (before, after) = text.cut_text(part)
  damaged = before + damage + (after else panic("the save has that part"))
  read_walks(damaged) else panic("some of the save can be read")
}

fn routes(journals: Journals, town: TownNumber) -> List<List<Person>> {
  journal = journals.open(town, Chart(town).layout.start)
  (journal.past + [journal.tonight]).map(evening => evening.walk.met)
}

test "a sound save is read whole, and salvaging it would lose nothing either" {
  text = json.encode(two_towns())
  expect read_walks(text) == two_towns() and salvage(text) == two_towns()
}

test "a save that's only laid out differently is sound, but one that lacks a field isn't" {
  text = json.encode(two_towns())
  expect read_walks(json.pretty(text)) == two_towns() and not are_walks_damaged(json.pretty(text))
  lacking = text.replace(each(`"subject":"apology",`, `,"postscript":""`), "")
  expect are_walks_damaged(lacking)
  expect routes(read_walks(lacking) else Journals(), 1736) == [[:kasimir]]
}

test "a bad evening in one town leaves the other towns alone" {
  found = read_with(`"greeting"`, `"posted"`)
  expect found.by_town.get(1736) == two_towns().by_town.get(1736)
  expect routes(found, 2) == [[]] and found.latest == 2
}

test "a bad evening tonight leaves the town's atlas" {
  expect routes(read_with(`"parting"`, `"posted"`), 1736) == [[:osip], [:pia], []]
}

test "a past evening that's unreadable, unfinished or from another town is the only one lost" {
  (part, damage) = each(
    (`["osip"]`, `["nobody"]`),
    (`["osip"]`, `["mam"]`),
    (`"posted"`, `"writing"`),
    (`"one_end":3,"other_end":4`, `"one_end":4,"other_end":3`),
  )
  found = read_with(part, damage)
  expect routes(found, 1736) == [[:pia], [:kasimir]]
  expect found.by_town.get(2) == two_towns().by_town.get(2)
}

test "a journal under a wrong number doesn't displace another" {
  found = read_with(`[2,{`, each(`[0,{`, `["two",{`, `[1736,{`))
  expect found.by_town.keys() == [1736]
  expect found.by_town.get(1736) == two_towns().by_town.get(1736)
}

test "a bad note of the latest town loses no walk" {
  found = read_with(`"latest":2`, `"latest":0`)
  expect found.by_town == two_towns().by_town and found.latest is none
}

test "whichever character is damaged, at most one town is touched while the save is still JSON" {
  set_time_limit(120s)
  whole = two_towns()
  text = json.encode(whole)
  for at in (text.find_bytes("1736") else panic("the town is saved"))..text.size {
    damaged = "{text[..at]}{if text[at] == '1' { 2 } else { 1 }}{text[at + 1..]}"
    if json.find_error(damaged, false) is not none { continue }
    found = read_walks(damaged) else panic("it's still JSON")
    expect whole.by_town.count((town, journal) => found.by_town.get(town) != journal) <= 1
  }
}

test "text that isn't a save gives nothing" {
  expect read_walks(each("", "[", "[]", "7", `{"by_town": 3}`)) is none
}

test "a save that has lost its last few characters keeps its atlas" {
  text = json.encode(two_towns())
  expect read_walks(text[..text.size - 5])?.by_town == two_towns().by_town
}

test "wherever a save breaks off, it keeps the evenings before that, and invents none" {
  set_time_limit(120s)
  var whole = Journals()
  letter = Letter { to: :runa, subject: :memory, postscript: "Größe \{1}, “ja”" }
  play_in_town(edit whole, 1736, short_walk(:osip) + [:rewrite(letter), :post])
  play_in_town(edit whole, 1736, [:begin_again, :cross(:pia), :bring_up(none), :walk_on])
  play_in_town(edit whole, 2, [:cross(Chart(2).layout.start.choices()[0])])
  text = json.encode(whole)
  garbage = each("", "\0\0\0", "\0\0\0\"latest\":2}")
  for size in 0..text.size {
    remains = text.first_bytes(size)
    kept = evenings_in(read_walks(remains + garbage) else Journals())
    expect kept == evenings_in(whole).filter(evening => remains.contains(json.encode(evening)))
  }
}

// Leaves out a walk that hasn't begun, since there's nothing in it to lose.
fn evenings_in(journals: Journals) -> List<Evening> {
  journals.by_town.values()
    .flat_map(journal => journal.past + [journal.tonight])
    .filter(evening => not evening.walk.met.is_empty())
}

// An evening that's posted, and one whose letters are being written, and then another town's. The
// postscript is in the last letter of each, where it's nearest to the evening's end.
fn with_postscript(postscript: Str) -> Journals {
  letter = Letter { to: :runa, subject: :memory, postscript }
  var journals = Journals()
  for (person, ending) in [(Person.osip, [Move.post, :begin_again].list()), (:pia, [])] {
    play_in_town(edit journals, 1736, short_walk(person) + [:rewrite(letter)])
    play_in_town(edit journals, 1736, ending)
  }

  play_in_town(edit journals, 2, [:cross(Chart(2).layout.start.choices()[0])])
  journals
}

// Loses the character at this place, or all from there on, or has a quote there.
fn expect_exact_or_dropped(whole: Journals, text: Str, at: Size) {
  played = evenings_in(whole)
  (before, rest) = (text[..at], text[at + 1..])
  earlier = played.filter(evening => before.contains(json.encode(evening)))
  for i, damaged in [before + rest, "{before}", "{before}\"{rest}", "{before}\"{text[at..]}"] {
    is_sound = json.try_decode<Journals>(damaged).map(found => json.encode(found)) == damaged
    if is_sound { continue }
    kept = evenings_in(read_walks(damaged) else Journals())
    expect are_walks_damaged(damaged)
    expect kept.all(evening => played.has(evening))

    // A stray quote just after an evening can make it look cut short, but a loss never does.
    if i < 2 { expect earlier.all(evening => kept.has(evening)) }
  }
}

test "wherever a save is damaged, each evening comes back as it was played or not at all" {
  set_time_limit(120s)
  whole = with_postscript(each("Feed the cat", `a"}]} b"}]},{"walk":\`))
  text = json.encode(whole)
  for at in 0..text.size { expect_exact_or_dropped(whole, text, at) }
}

table Scrap    | text: Str {
  word         | "cat"
  quote        | `"`
  backslash    | `\`
  list_end     | "]}"
  letters_end  | `"}]}`
  next_evening | `,{"walk":`
  journal_end  | `}],[2,{`
}

type Scraps = List<Scrap> where it.size <= 4

test "nor can damage to any postscript pass for the end of its evening" (scraps: Scraps) {
  postscript = "<{scraps.map(scrap => scrap.text).join("")}>"
  whole = with_postscript(postscript)
  text = json.encode(whole)
  expect read_walks(text) == whole and not are_walks_damaged(text)
  for from in [text.find('<'), text.find_last('<')] {
    start = from else panic("the postscript is saved")
    for at in start - 1..start + json.quote(postscript).size + 3 {
      expect_exact_or_dropped(whole, text, at)
    }
  }
}
