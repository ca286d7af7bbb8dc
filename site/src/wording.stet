// Sentences that are put together from the state of the walk.
import ./endings { Ending }
import ./evening { Evening }
import ./foresight { lost_by_crossing, more_room_elsewhere, room_left_by }
import ./map/chart { Chart }
import ./outlook { standing_of }
import ./people { Person }
import ./walk { Walk }

// Such as "Mam, Pia and Runa".
pub fn names_of(people: [Person]) -> Text {
  names = people.map(person => person.called)
  last = names.last() else return "nobody"
  if names.size == 1 { last } else { "{names[..names.size - 1].join(", ")} and {last}" }
}

// Each goodbye takes an hour, so the longest walk ends at midnight.
pub table hour_after(goodbyes: Size) -> Str {
  0    => "Six o’clock"
  1    => "Seven o’clock"
  2    => "Eight o’clock"
  3    => "Nine o’clock"
  4    => "Ten o’clock"
  5    => "Eleven o’clock"
  else => "Midnight"
}

pub fn cost_of_crossing(walk: Walk, person: Person) -> Text {
  lost = lost_by_crossing(walk, person)
  if lost.is_empty() { "Puts nobody out of reach" } else { "Puts {names_of(lost)} out of reach" }
}

fn goodbyes_left_by(walk: Walk, person: Person) -> Text {
  room_left_by(walk, person).with_noun("goodbye", "goodbyes")
}

pub fn room_after_crossing(walk: Walk, person: Person) -> Text {
  room = "Leaves room for {goodbyes_left_by(walk, person)} in all"
  most = more_room_elsewhere(walk, person) else return room
  "{room}, where another way leaves {most}"
}

pub fn crossing_caption(chart: Chart, walk: Walk, person: Person) -> Text {
  lost = names_of(lost_by_crossing(walk, person))
  cost = "Crossing {chart.bridge_name(person)} to {person.called} would put {lost} out of reach."
  if more_room_elsewhere(walk, person) is none { return cost }
  "{cost} It leaves room for only {goodbyes_left_by(walk, person)}."
}

pub fn whereabouts(chart: Chart, evening: Evening, person: Person) -> Text {
  bridge = chart.bridge_name(person)
  match standing_of(person, evening, none) {
    :beside => "You are with {person.called} on {bridge}."
    :met => "You found {person.called} on {bridge}. It can’t be crossed again."
    :out_of_reach => "{person.called} is waiting on {bridge}, and no way there is left."
    else => "{person.called}, {person.relation}, is waiting on {bridge}."
  }
}

pub fn ending_title(ending: Ending) -> Text {
  letters = if ending.missed.size == 1 { "A letter" } else { "Letters" }
  "{letters} to {names_of(ending.missed)}"
}

pub fn tally(evening: Evening) -> Text {
  goodbyes = evening.walk.met.size.with_noun("goodbye", "goodbyes")
  letters = evening.letters.size.with_noun("letter", "letters")
  "{goodbyes}, {letters}, {evening.put_right().size.with_noun("thing", "things")} put right"
}
