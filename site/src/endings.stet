// The ways that a walk can end, if it goes on until there's no bridge left to take.
import ./people { Person }
import ./town { District }
import ./walk { Walk }

// Two walks have the same ending if they miss the same people and stop in the same place.
pub data Ending { missed: List<Person>, district: District }

pub fn ending_of(walk: Walk) -> Ending { Ending { missed: walk.missed(), district: walk.here() } }

pub fn full_walks(walk: Walk) -> List<Walk> {
  onward = Person.all.filter_map(person => walk.across(person))
  if onward.is_empty() { [walk] } else { onward.flat_map(next => full_walks(next)) }
}

// Those that miss the fewest people come first.
pub fn endings_from(start: Walk) -> List<Ending> {
  var distinct = List<Ending>()
  for walk in full_walks(start) {
    ending = ending_of(walk)
    if not distinct.has(ending) { distinct.push(ending) }
  }

  distinct.sorted_by(ending => {
    (ending.missed.size, ending.missed.map(person => Int(person)), ending.district)
  })
}
