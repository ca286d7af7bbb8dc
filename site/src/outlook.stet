// What the map says of each person.
import ./evening { Evening }
import ./foresight { can_reach, lost_by_crossing }
import ./people { Person }

pub table Standing | words: Str {
  beside           | "with you now"
  met              | "you have said goodbye"
  next             | "you can cross from here"
  waiting          | "waiting further on"
  at_stake         | "would be out of reach"
  out_of_reach     | "out of reach"
}

// `considered` is the crossing that the player is thinking about, if any.
pub fn standing_of(person: Person, evening: Evening, considered: Person?) -> Standing {
  spec walk = evening.walk
  spec is_choosing = evening.stage == :choosing
  claim (result is :beside | :met) == walk.met.has(person)
  claim (result == :beside) == (evening.stage is :greeting | :parting and walk.met.last() == person)
  claim (result == :out_of_reach)
    == (not walk.met.has(person) and (evening.is_over() or not can_reach(walk, person)))
  claim (result == :at_stake)
    == (is_choosing and considered is some(next) and lost_by_crossing(walk, next).has(person))

  // Every bridge that can be crossed is lit, unless the crossing in mind would lose it.
  claim (result == :next) == (is_choosing and walk.can_cross(person) and result != :at_stake)

  // So the player is never stuck in the dark: the bridge that they turn to lights up.
  claim if is_choosing and walk.can_cross(person) and (considered is none or considered == person) {
    result == :next
  }

  if evening.companion() == person { return :beside }
  if evening.walk.met.has(person) { return :met }
  if evening.is_over() or not can_reach(evening.walk, person) { return :out_of_reach }
  if evening.stage != :choosing { return :waiting }
  if considered is some(next) and lost_by_crossing(evening.walk, next).has(person) {
    return :at_stake
  }

  if evening.walk.can_cross(person) { :next } else { :waiting }
}
