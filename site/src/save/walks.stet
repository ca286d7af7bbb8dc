// Reads the saved walks, which are the journals of every town. If they're damaged, the evenings
// that can still be read are kept. An evening is a record of what happened, so none may come back
// changed.
import json { Json, RawJson }
import ../evening { Evening }
import ../journal { Journal, Journals }
import ../map/chart { Chart, TownNumber }

// Returns none if there's nothing to go on, as when the text doesn't begin like saved walks.
pub fn read_walks(text: Str) -> Journals? {
  claim if json.try_decode<Journals>(text) is some(whole) and json.encode(whole) == text {
    result == whole
  }

  read_exactly<Journals>(text) else salvage(text)
}

pub fn are_walks_damaged(text: Str) -> Bool { read_exactly<Journals>(text) is none }

// The page saves every field, so one that's missing or unknown is damage, and mustn't be made up
// from its default. If a field is ever added, this has to allow for the saves from before it.
fn read_exactly<T: Json + Owned>(text: Str) -> T? {
  value = try json.try_decode<T>(text)
  written = json.encode(value)
  if written == text or json.equals(written, text) { value } else { none }
}

// Whatever the page saves can be read whole, so it never needs salvaging.
pub proof fn reads_back(journals: Journals) {
  claim json.try_decode<Journals>(json.encode(journals)) == journals
}

// The outlines of Journals and Journal, whose parts can then be read one at a time.
data WalksParts is Json { by_town: List<RawJson>, latest: RawJson? }
data JournalParts is Json { past: RawJson?, tonight: RawJson? }

fn salvage(text: Str) -> Journals? {
  walks = try json.try_decode<WalksParts>(try as_json(text))
  var by_town = Map<TownNumber, Journal>()
  for entry in walks.by_town {
    // An entry that has lost its closing bracket runs on into the next.
    items = read_part<List<RawJson>>(entry) else continue
    number = read_part<TownNumber>(items.get(0)) else continue
    parts = read_part<JournalParts>(items.get(1)) else continue
    past = (read_part<List<RawJson>>(parts.past) else []).filter_map(part => read_evening(part))
    start = Chart(number).layout.start
    journal = Journal.from_remains(start, past, read_evening(parts.tonight))

    // An entry whose number is wrong comes out blank, and mustn't replace that town's real one.
    if not journal.past.is_empty() or journal.tonight != Evening(start) {
      by_town[number] = journal
    }
  }

  Journals(by_town: by_town, latest: read_part<TownNumber>(walks.latest))
}

fn read_part<T: Json>(part: RawJson?) -> T? { json.try_decode<T>((try part).text()) }

fn read_evening(part: RawJson?) -> Evening? { read_exactly<Evening>((try part).text()) }

// If the text stops being JSON, this closes it after the last evening that's whole.
fn as_json(text: Str) -> Text? {
  error = json.find_error(text, false) else return text
  json.complete_partial(text[..try last_evening_end(text, try error.offset)])
}

// An evening ends with "]}". So do its walk and its town, but what's cut there isn't an evening.
fn last_evening_end(text: Str, limit: Size) -> Size? {
  blanked = blank_escapes(text)
  pieces = blanked.split('"').list()
  var end: Size? = none, start = 0
  for i, piece in pieces {
    if start >= limit { break }
    if not is_quoted(pieces, i)
        and piece.first_bytes(limit - start).find_last_bytes("]}") is some(at) {
      end = start + at + 2
    }

    start += piece.size + 1
  }

  end
}

// Leaves only the quotes that open or close a string, with everything at its old position.
fn blank_escapes(text: Str) -> Text { text.replace(`\\`, "__").replace(`\"`, "__") }

// Of the pieces between one quote and the next, every other one is a string.
fn is_quoted(pieces: [Str], i: Size) -> Bool { i % 2 == 1 or is_rest_of_postscript(pieces, i) }

// A stray quote can end a postscript early, and leave the rest of it outside. Its real closing
// quote then comes next, with the letter's brace after it, where a name should have begun.
fn is_rest_of_postscript(pieces: [Str], i: Size) -> Bool {
  pieces.get(i + 1) is some(next) and next.starts_with("}")
}
