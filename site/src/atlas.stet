// Sorts the evenings that have been spent in a town under its endings.
import ./endings { Ending, ending_of, endings_from, full_walks }
import ./evening { Evening, was_given }
import ./people { Person }
import ./walk { Walk, goes_on }

// One page of the atlas. An ending hasn't been found while it has no evenings.
pub data Plate { ending: Ending, evenings: List<Evening> }

pub fn is_cut_short(evening: Evening) -> Bool {
  claim result == any person: Person { evening.walk.can_cross(person) }

  not evening.walk.choices().is_empty()
}

pub fn plates(start: Walk, evenings: [Evening]) -> List<Plate> {
  claim result.map(plate => plate.ending) == endings_from(start)
  claim every plate in result {
    plate.evenings == evenings.filter(evening => ending_of(evening.walk) == plate.ending)
  }

  // No evening in this town goes missing or shows twice: it's on one plate, or else is cut short.
  claim every evening in evenings {
    if goes_on(start, evening.walk) {
      result.count(plate => plate.evenings.has(evening))
        == (if is_cut_short(evening) { 0 } else { 1 })
    }
  }

  endings = endings_from(start)
  all = endings.map(ending => {
    Plate { ending, evenings: evenings.filter(evening => ending_of(evening.walk) == ending) }
  })

  prove every evening in evenings {
    if goes_on(start, evening.walk) {
      all.count(plate => plate.evenings.has(evening)) == (if is_cut_short(evening) { 0 } else { 1 })
    }
  } by {
    own = ending_of(evening.walk)
    prove every plate in all { plate.evenings.has(evening) == (plate.ending == own) }
    prove all.count(plate => plate.evenings.has(evening)) == all.count(plate => plate.ending == own)
    prove all.count(plate => plate.ending == own) == endings.count(ending => ending == own)
    prove endings.has(own) == not is_cut_short(evening)
  }

  all
}

pub fn found(all: [Plate]) -> Int { all.count(plate => not plate.evenings.is_empty()) }

// The most that any one of these evenings did put right.
pub fn most_put_right(evenings: [Evening]) -> Int {
  claim every evening in evenings { evening.put_right().size <= result }
  claim result == 0 or any evening in evenings { evening.put_right().size == result }

  evenings.map(evening => evening.put_right().size).max() else 0
}

// The most that one evening could put right, on the best route and with the best words.
pub fn most_to_put_right(start: Walk) -> Int {
  claim every evening: Evening {
    if goes_on(start, evening.walk) {
      Person.all.count(person => evening.has_put_right(person)) <= result
    }
  }

  walks = full_walks(start)
  most = walks.map(walk => Person.all.count(person => could_put_right(walk, person))).max()
    else panic("even a walk with nowhere to go has an end")
  prove every evening: Evening {
    if goes_on(start, evening.walk) {
      Person.all.count(person => evening.has_put_right(person)) <= most
    }
  } by {
    if walks.first_where(whole => goes_on(evening.walk, whole)) is some(whole) {
      prove every person: Person {
        if evening.has_put_right(person) { could_put_right(whole, person) }
      }

      prove Person.all.count(person => could_put_right(whole, person)) <= most
    }
  }

  most
}

fn could_put_right(walk: Walk, person: Person) -> Bool {
  claim every evening: Evening {
    if goes_on(evening.walk, walk) and evening.has_put_right(person) { result }
  }

  // Someone who's missed hears last, by post.
  turn = walk.met.find(person) else walk.met.size
  was_given(person.needs(), walk.met[..turn])
}
