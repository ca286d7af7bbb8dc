// Who can still be reached, and what a crossing would cost in people and in goodbyes.
import ./endings { full_walks }
import ./people { Person }
import ./walk { Walk, goes_on }

// What it means to be within reach: some way of going on with this walk meets them.
spec fn could_meet(walk: Walk, person: Person) -> Bool {
  not walk.met.has(person) and any later: Walk { goes_on(walk, later) and later.met.has(person) }
}

// Finds a way of going on that meets them. A town has only a few hundred walks, so it tries all.
fn way_to(walk: Walk, person: Person) -> Walk? {
  claim if result is some(later) { goes_on(walk, later) and later.met.has(person) }
  claim if walk.met.has(person) or walk.can_cross(person) { result is not none }
  claim if result is none {
    every later: Walk { not (goes_on(walk, later) and later.met.has(person)) }
  }

  if walk.met.has(person) { return walk }
  for next in Person.all {
    onward = walk.across(next) else continue
    if way_to(onward, person) is some(later) { return later }
  }

  none
}

pub fn can_reach(walk: Walk, person: Person) -> Bool {
  claim result == could_meet(walk, person)
  claim if walk.can_cross(person) { result }

  not walk.met.has(person) and way_to(walk, person) is not none
}

// Those who are still waiting, but whom no walk can reach any more.
pub fn out_of_reach(walk: Walk) -> List<Person> {
  claim every person: Person {
    result.has(person) == (not walk.met.has(person) and not could_meet(walk, person))
  }

  Person.all.filter(person => not walk.met.has(person) and not can_reach(walk, person))
}

// Those who can be reached now, and couldn't be after crossing to `next`.
pub fn lost_by_crossing(walk: Walk, next: Person) -> List<Person> {
  claim if walk.across(next) returns some(onward) {
    every person: Person {
      result.has(person)
        == (person != next and could_meet(walk, person) and not could_meet(onward, person))
    }
  }

  claim if not walk.can_cross(next) { result.is_empty() }

  onward = walk.across(next) else return []
  Person.all.filter(
    person => person != next and can_reach(walk, person) and not can_reach(onward, person)
  )
}

// Whether `later` goes on from this walk, and does so by crossing to `next`.
spec fn takes_next(walk: Walk, next: Person, later: Walk) -> Bool {
  goes_on(walk, later) and later.met.get(walk.met.size) == next
}

// How many goodbyes a crossing leaves room for in all, with its own and those already said.
pub fn room_left_by(walk: Walk, next: Person) -> Size {
  require walk.can_cross(next)
  claim any later: Walk { takes_next(walk, next, later) and later.met.size == result }
  claim every later: Walk {
    if takes_next(walk, next, later) { later.met.size <= result }
  }

  onward = walk.across(next) else panic("the bridge can be crossed")
  full_walks(onward).map(whole => whole.met.size).max() else panic("every walk has an end")
}

// The most room that another way from here leaves, if that's more than this crossing does.
pub fn more_room_elsewhere(walk: Walk, next: Person) -> Size? {
  require walk.can_cross(next)
  claim if result is some(most) {
    most > room_left_by(walk, next)
      and any other: Person { walk.can_cross(other) and room_left_by(walk, other) == most }
  }

  claim every other: Person {
    if walk.can_cross(other) {
      room_left_by(walk, other) <= (result else room_left_by(walk, next))
    }
  }

  // So a crossing that brings no warning never costs a goodbye.
  claim if result is none {
    every later: Walk {
      if goes_on(walk, later) { later.met.size <= room_left_by(walk, next) }
    }
  }

  own = room_left_by(walk, next)
  walk.choices().map(other => room_left_by(walk, other)).filter(room => room > own).max()
}
