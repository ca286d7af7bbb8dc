import ./evening { Evening }
import ./journal { Journals, Move }
import ./map/chart { Chart, TownNumber }
import ./people { Gift, Person }
import ./town { Bridge, District, Town }
import ./walk { Walk }

pub const island = 0
pub const north = 1
pub const south = 2
pub const east = 3

pub fn bridges_between(ends: [(District, District)]) -> List<Bridge> {
  ends.map(((one_end, other_end)) => Bridge { one_end, other_end })
}

// Königsberg in 1736, which is small and famous enough to work out by hand.
pub fn konigsberg() -> Town {
  bridges = bridges_between([
    (island, north),  // Mam
    (island, north),  // Tomas
    (island, south),  // Osip
    (island, south),  // Miss Adler
    (island, east),   // Pia
    (north, east),    // Kasimir
    (south, east),    // Runa
  ])

  Town.of(bridges) else panic("Euler showed that nobody can cross them all")
}

pub fn walk_from(start: District, route: [Person]) -> Walk {
  var walk = Walk(konigsberg(), start)
  for person in route {
    walk = walk.across(person) else panic("can't cross to {person.name}")
  }

  walk
}

// Plays goodbyes from the start, each of which is a person and what's brought up with them.
pub fn evening_after(start: Walk, goodbyes: [(Person, Gift?)]) -> Evening {
  var evening = Evening(start)
  for (person, topic) in goodbyes {
    evening.cross(person)
    evening.bring_up(topic)
    evening.walk_on()
  }

  evening
}

// The same, from a district of Königsberg.
pub fn evening_from(start: District, goodbyes: [(Person, Gift?)]) -> Evening {
  evening_after(walk_from(start, []), goodbyes)
}

// In the first town, as page_helpers.tests lays it out.
pub fn after_meeting_osip() -> Evening { evening_after(Chart(1736).layout.start, [(:osip, none)]) }

// Makes each move as a tab would that's up to date.
pub fn play_all(edit journals: Journals, town: TownNumber, start: Walk, moves: [Move]) {
  for move in moves {
    journals.play(town, start, journals.open(town, start).tonight, move)
  }
}

pub fn play_in_town(edit journals: Journals, town: TownNumber, moves: [Move]) {
  play_all(edit journals, town, Chart(town).layout.start, moves)
}

// One goodbye, and then the letters are begun.
pub fn short_walk(person: Person) -> List<Move> {
  [:cross(person), :bring_up(none), :walk_on, :stop]
}

fn short_evening(person: Person) -> List<Move> { short_walk(person) + [:post, :begin_again] }

// Town 1736 has two evenings behind it and a third under way. Town 2 has a first goodbye begun.
pub fn two_towns() -> Journals {
  var journals = Journals()
  play_in_town(edit journals, 1736, short_evening(:osip) + short_evening(:pia))
  play_in_town(edit journals, 1736, [:cross(:kasimir), :bring_up(none)])
  play_in_town(edit journals, 2, [:cross(Chart(2).layout.start.choices()[0])])
  journals
}

table telltales(gift: Gift) -> List<Text> {
  :cake     => ["cake", "plum", "almond"]
  :boatyard => ["boatyard", "is staying"]
  :watch    => ["watch"]
  :sight    => ["sight", "blind"]
  :drawing  => ["drawing", "crayon"]
  :pawnshop => ["pawn", "fiddle"]
  :ticket   => ["ticket"]
}

// The gifts that some prose gives away, going by its words and not by how it's marked.
pub fn secrets_in(text: Str) -> List<Gift> {
  lowered = text.lower_ascii().replace("\n", " ")
  Gift.all.filter(gift => telltales(gift).any(word => lowered.contains(word)))
}

// Words for the trouble that each person tells of only on their bridge. Each is matched as a whole
// word, so that "tin" isn't found in "waiting", or with a star as the start of one.
fn signs_of_trouble(person: Person) -> List<Text> {
  match person {
    :mam => [
      "awake", "sleep*", "slept", "packing", "be next", "leave too", "go too", "will leave",
      "hardly speaks", "fear*", "afraid", "worr*", "fret*", "flour",
    ]
    :tomas => ["notice*", "wonder*", "doubt*", "remember father", "were four", "cared", "stones"]
    :osip => [
      "door", "doorstep", "remind*", "blame*", "been past", "way round", "keep away", "kept away",
      "avoid*",
    ]
    :adler => [
      "never seen", "never saw", "never have", "see the sea", "seen the sea", "saving for", "stove",
    ]
    :pia => [
      "laundry", "aunt*", "bring anything", "brings nothing", "brings something", "chapter six",
    ]
    :kasimir => [
      "music", "given up", "giving up", "gave up", "give up", "stopped playing", "listen*",
      "one soul",
    ]
    :runa => [
      "tin", "tea", "saved", "savings", "money", "spend", "first winter", "been for something",
    ]
  }
}

// The people whose troubles some prose speaks of.
pub fn troubles_in(text: Str) -> List<Person> {
  var spaced = " "
  for byte in text.lower_ascii().bytes {
    if byte is 'a'..='z' { spaced.push(byte) } else if not spaced.ends_with(" ") { spaced.add(" ") }
  }

  spaced.add(" ")
  Person.all.filter(person => {
    signs_of_trouble(person).any(sign => {
      spaced.contains(if sign.strip_suffix("*") is some(stem) { " {stem}" } else { " {sign} " })
    })
  })
}
