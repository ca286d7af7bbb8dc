// The ways that a walk can end, if it goes on until there's no bridge left to take.
import json { Json }
import ./people { Person }
import ./town { District }
import ./walk { Walk, goes_on }

// Two walks have the same ending if they miss the same people and stop in the same place.
pub data Ending { missed: List<Person>, district: District }
pub Ending is Json

pub fn ending_of(walk: Walk) -> Ending {
  claim every person: Person { result.missed.has(person) != walk.met.has(person) }
  claim walk.stops.last() == result.district

  Ending { missed: walk.missed(), district: walk.here() }
}

// Whether `whole` goes on from this walk until there's no bridge left to take.
spec fn completes(walk: Walk, whole: Walk) -> Bool {
  goes_on(walk, whole) and every person: Person { not whole.can_cross(person) }
}

pub fn full_walks(walk: Walk) -> List<Walk> {
  claim not result.is_empty()
  claim every whole in result { completes(walk, whole) }
  claim every whole: Walk {
    if completes(walk, whole) { result.has(whole) }
  }

  // A walk that stops early is the start of one of them.
  claim every later: Walk {
    if goes_on(walk, later) {
      any whole in result { goes_on(later, whole) }
    }
  }

  if not Person.all.any(person => walk.can_cross(person)) { return [walk] }
  var found = List<Walk>()
  for at, person in Person.all {
    invariant every whole in found { completes(walk, whole) }
    invariant every whole: Walk {
      if completes(walk, whole) and Person.all[..at].has(whole.met[walk.met.size]) {
        found.has(whole)
      }
    }

    invariant every later: Walk {
      if goes_on(walk, later)
          and later.met.size > walk.met.size
          and Person.all[..at].has(later.met[walk.met.size]) {
        any whole in found { goes_on(later, whole) }
      }
    }

    invariant if Person.all[..at].any(tried => walk.can_cross(tried)) { not found.is_empty() }

    next = walk.across(person) else continue
    found.append(full_walks(next))
  }

  found
}

// Those that miss the fewest people come first.
pub fn endings_from(start: Walk) -> List<Ending> {
  // Every ending that's listed can be found, and every one that can be found is listed once.
  claim every ending in result {
    any whole: Walk { completes(start, whole) and ending_of(whole) == ending }
  }

  claim every whole: Walk {
    if completes(start, whole) { result.has(ending_of(whole)) }
  }

  claim every ending: Ending { result.count(other => other == ending) <= 1 }

  var distinct = List<Ending>()
  for walk in full_walks(start) {
    ending = ending_of(walk)
    if not distinct.has(ending) { distinct.push(ending) }
  }

  distinct.sorted_by(ending => {
    (ending.missed.size, ending.missed.map(person => Int(person)), ending.district)
  })
}
