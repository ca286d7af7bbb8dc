// A walk through a town, which crosses no bridge twice.
import json { Json }
import ./people { Person }
import ./town { Bridge, District, Town }

// The walk began at stops[0], and crossed the bridge of met[i] from stops[i] to stops[i + 1].
pub type Walk {
  pub readonly town: Town,
  pub readonly met: List<Person>,
  pub readonly stops: List<District>,
}
  claim @stops.size == @met.size + 1
  claim every i, person in @met { joins(@town.bridge(person), @stops[i], @stops[i + 1]) }
  // No bridge is crossed twice.
  // allow(slow-guard): With only seven people, a long list fails by its eighth.
  claim every later in 0..@met.size {
    every earlier in 0..later { @met[earlier] != @met[later] }
  }

pub Walk is Json

fn joins(bridge: Bridge, from: District, to: District) -> Bool {
  (bridge.one_end == from and bridge.other_end == to)
    or (bridge.one_end == to and bridge.other_end == from)
}

pub fn Walk.new(town: Town, start: District) -> Walk {
  claim result.town == town and result.met.is_empty() and result.stops == [start]

  Walk { town, met: [], stops: [start] }
}

pub fn Walk.here(self) -> District {
  claim @stops.last() == result

  @stops[@met.size]
}

pub fn Walk.can_cross(self, person: Person) -> Bool {
  // The bridge hasn't been used, and it has an end where the walk stands.
  spec bridge = @town.bridge(person)
  claim result
    == ((every earlier in @met { earlier != person })
      and (@stops.last() == bridge.one_end or @stops.last() == bridge.other_end))

  not @met.has(person) and @town.bridge(person).touches(@here())
}

// The people whose bridges could be crossed next.
pub fn Walk.choices(self) -> List<Person> {
  claim every person: Person { result.has(person) == @can_cross(person) }

  Person.all.filter(person => @can_cross(person))
}

// This walk with one more crossing, or none if that bridge is used or isn't here.
pub fn Walk.across(self, person: Person) -> Walk? {
  claim (result is not none) == @can_cross(person)
  claim if result is some(next) {
    next.town == @town and next.met == @met + [person] and next.stops == @stops + [next.here()]
  }

  if not @can_cross(person) { return none }
  far_end = @town.bridge(person).far_end(@here())
  var next = copy self
  next.met.push(person)
  next.stops.push(far_end)
  next
}

// Whether `later` is this walk with some more crossings, or with none.
pub spec fn goes_on(walk: Walk, later: Walk) -> Bool {
  later.town == walk.town
    and walk.met.is_prefix_of(later.met)
    and walk.stops.is_prefix_of(later.stops)
}

// The harm of refusing too much: a crossing that some walk makes from here is never turned down.
pub proof fn no_fair_crossing_is_refused(walk: Walk, person: Person, longer: Walk) {
  require longer.town == walk.town and longer.met == walk.met + [person]
  require walk.stops.is_prefix_of(longer.stops)
  claim walk.can_cross(person)
}

pub fn Walk.missed(self) -> List<Person> {
  claim every person: Person { result.has(person) == not @met.has(person) }
  claim every person: Person { result.count(other => other == person) <= 1 }

  Person.all.filter(person => not @met.has(person))
}
