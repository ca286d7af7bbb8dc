// What the player is told about their plan as the evening goes on.
import ./evening { Evening, leads_to }
import ./people { Gift, Person }
import ./plan { Plan, can_be_done }

pub table Prospect | words: Str {
  possible         | "Your plan is still possible"
  out_of_reach     | "Your plan is out of reach tonight"
  done             | "You did all that you planned"
  put_off          | "Your plan will keep for another evening"
}

// There's nothing to say of an empty plan.
pub fn prospect_of(plan: Plan, evening: Evening) -> Prospect? {
  claim (result is none) == (plan.ending is none and plan.people.size == 0)
  claim if result is some(prospect) {
    match prospect {
      :possible => evening.stage != :posted and can_be_done(plan, evening)
      :out_of_reach => evening.stage != :posted and not can_be_done(plan, evening)
      :done => evening.stage == :posted and plan.is_done_by(evening)
      :put_off => evening.stage == :posted and not plan.is_done_by(evening)
    }
  }

  if plan.is_empty() { return none }
  if evening.stage == :posted {
    return if plan.is_done_by(evening) { :done } else { :put_off }
  }

  if plan.is_possible(evening) { :possible } else { :out_of_reach }
}

spec fn can_be_done_by_crossing(plan: Plan, evening: Evening, next: Person) -> Bool {
  evening.stage == :choosing and any later: Evening {
    leads_to(evening, later)
      and later.walk.met.get(evening.walk.met.size) == next
      and plan.is_done_by(later)
  }
}

spec fn can_be_done_by_stopping(plan: Plan, evening: Evening) -> Bool {
  any later: Evening {
    leads_to(evening, later) and later.walk == evening.walk and plan.is_done_by(later)
  }
}

fn is_kept_by_crossing(plan: Plan, evening: Evening, next: Person) -> Bool {
  claim result == can_be_done_by_crossing(plan, evening, next)

  if evening.stage != :choosing or not evening.walk.can_cross(next) { return false }
  var onward = copy evening
  onward.cross(next)
  plan.is_possible(onward)
}

fn is_kept_by_stopping(plan: Plan, evening: Evening) -> Bool {
  claim result == can_be_done_by_stopping(plan, evening)

  plan.is_done_by(evening.at_best(evening.walk))
}

// The player is guided, by the three answers below, only while the plan is said to be possible.
fn is_guiding(plan: Plan, evening: Evening) -> Bool {
  claim result == is_still_possible(plan, evening)

  prospect_of(plan, evening) == some(:possible)
}

spec fn is_still_possible(plan: Plan, evening: Evening) -> Bool {
  not plan.is_empty() and evening.stage != :posted and can_be_done(plan, evening)
}

pub table Advice | words: Str {
  keeps          | "Keeps to your plan"
  gives_up       | "Gives up your plan"
}

pub fn advice_on(plan: Plan, evening: Evening, next: Person) -> Advice? {
  claim (result == some(:keeps))
    == (not plan.is_empty() and can_be_done_by_crossing(plan, evening, next))
  claim (result is not none)
    == (is_still_possible(plan, evening)
      and evening.stage == :choosing
      and evening.walk.can_cross(next))

  if evening.stage != :choosing or not evening.walk.can_cross(next) { return none }
  if not is_guiding(plan, evening) { return none }
  if is_kept_by_crossing(plan, evening, next) { :keeps } else { :gives_up }
}

pub fn warns_of_stopping(plan: Plan, evening: Evening) -> Bool {
  claim result == (is_still_possible(plan, evening) and not can_be_done_by_stopping(plan, evening))

  is_guiding(plan, evening) and not is_kept_by_stopping(plan, evening)
}

// Whether to mark the topic, or the letter, that would give them this.
pub fn calls_for(plan: Plan, evening: Evening, person: Person, gift: Gift) -> Bool {
  claim result
    == (is_still_possible(plan, evening)
      and plan.has(:put_right(person))
      and gift == person.needs())

  plan.people.has(person) and gift == person.needs() and is_guiding(plan, evening)
}

// The harm that advice must never do: call a plan possible, and warn against every move there is.
pub proof fn some_move_keeps_to_it(plan: Plan, evening: Evening, later: Evening) {
  require evening.stage == :choosing and leads_to(evening, later) and plan.is_done_by(later)
  claim can_be_done_by_stopping(plan, evening) or any next: Person {
    evening.walk.can_cross(next) and can_be_done_by_crossing(plan, evening, next)
  }

  if later.walk.met.get(evening.walk.met.size) is some(next) {
    prove evening.walk.can_cross(next) and can_be_done_by_crossing(plan, evening, next)
  }
}
