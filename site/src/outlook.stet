// What the map says of each person.
import ./foresight { can_reach, lost_by_crossing }
import ./people { Person }
import ./walk { Walk }

pub table Standing | words: Str {
  met              | "you have said goodbye"
  next             | "you can cross from here"
  waiting          | "waiting further on"
  at_stake         | "would be out of reach"
  out_of_reach     | "out of reach"
}

// `considered` is the crossing that the player is thinking about, if any.
pub fn standing_of(person: Person, walk: Walk, considered: Person?) -> Standing {
  claim (result == :met) == walk.met.has(person)
  claim (result == :out_of_reach) == (not walk.met.has(person) and not can_reach(walk, person))
  claim (result == :at_stake)
    == (considered is some(next) and lost_by_crossing(walk, next).has(person))

  if walk.met.has(person) { return :met }
  if not can_reach(walk, person) { return :out_of_reach }
  if considered is some(next) and lost_by_crossing(walk, next).has(person) { return :at_stake }
  if walk.can_cross(person) { :next } else { :waiting }
}
