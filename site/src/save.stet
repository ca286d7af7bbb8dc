// Reads the save. If it's damaged, the evenings that can still be read are kept.
import json { Json, RawJson }
import ./evening { Evening }
import ./journal { Journal, Journals }
import ./map/chart { Chart, TownNumber }
import ./plan { Plan }
import ./plans { Plans }

// Returns none if there's nothing to go on, as when the text doesn't begin like a save.
pub fn read_save(text: Str) -> Journals? {
  claim if json.try_decode<Journals>(text) is some(whole) { result == whole }

  json.try_decode<Journals>(text) else salvage(text)
}

// Stricter than `read_save`, to which a save with a misspelled "past" is one with an empty atlas.
pub fn is_damaged(text: Str) -> Bool {
  _ = json.decode_strict<Journals>(text) catch _ { return true }
  false
}

// Whatever the page saves can be read whole, so it never needs salvaging.
pub proof fn reads_back(journals: Journals) {
  claim json.try_decode<Journals>(json.encode(journals)) == journals
}

// The outlines of Journals and Journal, whose parts can then be read one at a time.
data SaveParts is Json { by_town: List<RawJson>, latest: RawJson? }
data JournalParts is Json { past: RawJson?, tonight: RawJson? }

fn salvage(text: Str) -> Journals? {
  save = try json.try_decode<SaveParts>(try as_json(text))
  var by_town = Map<TownNumber, Journal>()
  for entry in save.by_town {
    (number, parts) = read_part<(TownNumber, JournalParts)>(entry) else continue
    past =
      (read_part<List<RawJson>>(parts.past) else []).filter_map(part => read_part<Evening>(part))
    start = Chart(number).layout.start
    journal = Journal.from_remains(start, past, read_part<Evening>(parts.tonight))

    // An entry whose number is wrong comes out blank, and mustn't replace that town's real one.
    if not journal.past.is_empty() or journal.tonight != Evening(start) {
      by_town[number] = journal
    }
  }

  Journals(by_town: by_town, latest: read_part<TownNumber>(save.latest))
}

// If the text stops being JSON, this closes it after the last evening that's whole. An evening ends
// with its list of letters. Closing it any later would give the unread fields their defaults.
fn as_json(text: Str) -> Text? {
  error = json.find_error(text, false) else return text
  sound = text.first_bytes(try error.offset)
  json.complete_partial(sound[..(try sound.find_last_bytes("]}")) + 2])
}

data PlansParts is Json { by_town: List<RawJson> }

// One town's damaged plan leaves the others.
pub fn read_plans(text: Str) -> Plans? {
  parts = try json.try_decode<PlansParts>(text)
  entries = parts.by_town.filter_map(entry => read_part<(TownNumber, Plan)>(entry))
  Plans { by_town: Map.of(entries, entry => entry) }
}

fn read_part<T: Json>(part: RawJson?) -> T? { json.try_decode<T>((try part).text()) }
