// Sorts the evenings that have been spent in a town under its endings.
import ./endings { Ending, ending_of, endings_from, full_walks }
import ./evening { Evening, was_given }
import ./people { Person }
import ./walk { Walk }

// One page of the atlas. An ending hasn't been found while it has no evenings.
pub data Plate { ending: Ending, evenings: List<Evening> }

pub fn is_cut_short(evening: Evening) -> Bool { not evening.walk.choices().is_empty() }

pub fn plates(start: Walk, evenings: [Evening]) -> List<Plate> {
  endings_from(start).map(ending => {
    Plate { ending, evenings: evenings.filter(evening => ending_of(evening.walk) == ending) }
  })
}

pub fn found(all: [Plate]) -> Int { all.count(plate => not plate.evenings.is_empty()) }

// The most that one evening could put right, on the best route and with the best words.
pub fn most_to_put_right(start: Walk) -> Int {
  full_walks(start).map(walk => Person.all.count(person => could_put_right(walk, person))).max()
    else panic("even a walk with nowhere to go has an end")
}

fn could_put_right(walk: Walk, person: Person) -> Bool {
  // Someone who's missed hears last, by post.
  turn = walk.met.find(person) else walk.met.size
  was_given(person.needs(), walk.met[..turn])
}
