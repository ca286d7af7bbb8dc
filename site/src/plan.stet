// What the player means to do with an evening, and whether they still can.
import json { Json }
import ./endings { Ending, ending_of, full_walks }
import ./evening { Evening, leads_to }
import ./people { Gift, Person }
import ./walk { Walk, goes_on }

// An ending to reach, and some people to put right.
pub data Plan { ending: Ending? = none, people: List<Person> = [] }
pub Plan is Json

pub type Aim = reach(Ending) | put_right(Person)

pub fn Plan.is_empty(self) -> Bool { @ending is none and @people.is_empty() }

pub fn Plan.has(self, aim: Aim) -> Bool {
  match aim {
    :reach(ending) => @ending == ending
    :put_right(person) => @people.has(person)
  }
}

// A second ending replaces the first.
pub fn Plan.plus(self, aim: Aim) -> Plan {
  claim every other: Aim {
    result.has(other)
      == (other == aim or (@has(other) and not (aim is :reach(_) and other is :reach(_))))
  }

  match aim {
    :reach(ending) => Plan { ..self, ending }
    :put_right(person) => Plan {
      ..self,
      people: Person.all.filter(other => other == person or @people.has(other)),
    }
  }
}

pub fn Plan.minus(self, aim: Aim) -> Plan {
  claim every other: Aim { result.has(other) == (other != aim and @has(other)) }

  match aim {
    :reach(ending) => if @ending == ending { Plan { ..self, ending: none } } else { self }
    :put_right(person) => Plan { ..self, people: @people.filter(other => other != person) }
  }
}

// A walk that's cut short reaches no ending, but it can put people right.
pub fn Plan.is_done_by(self, evening: Evening) -> Bool {
  claim result
    == ((if @ending is some(ending) {
      ending == ending_of(evening.walk)
        and every person: Person { not evening.walk.can_cross(person) }
    })
      and every person: Person {
        if @has(:put_right(person)) { evening.has_put_right(person) }
      })

  (@ending is none or (@ending == ending_of(evening.walk) and evening.walk.choices().is_empty()))
    and @people.all(person => evening.has_put_right(person))
}

// Some one way of going on does all of it together.
pub spec fn can_be_done(plan: Plan, evening: Evening) -> Bool {
  any later: Evening { leads_to(evening, later) and plan.is_done_by(later) }
}

spec fn can_be_done_by_crossing(plan: Plan, evening: Evening, next: Person) -> Bool {
  evening.stage == :choosing and any later: Evening {
    leads_to(evening, later)
      and later.walk.met.get(evening.walk.met.size) == next
      and plan.is_done_by(later)
  }
}

spec fn can_be_done_by_stopping(plan: Plan, evening: Evening) -> Bool {
  any later: Evening {
    leads_to(evening, later) and later.walk == evening.walk and plan.is_done_by(later)
  }
}

pub fn Plan.is_possible(self, evening: Evening) -> Bool {
  claim result == can_be_done(self, evening)

  if evening.is_over() { return @is_done_by(evening.at_best(evening.walk)) }
  routes = full_walks(evening.walk)
  can_do = routes.any(route => @is_done_by(evening.at_best(route)))
  prove every later: Evening {
    if leads_to(evening, later) and @is_done_by(later) { can_do }
  } by {
    if routes.first_where(whole => goes_on(later.walk, whole)) is some(route) {
      going_on_undoes_nothing(self, later, evening.at_best(route))
    }
  }

  can_do
}

// This is why only whole routes need trying: a walk that has reached an ending can't go on.
proof fn going_on_undoes_nothing(plan: Plan, shorter: Evening, longer: Evening) {
  require plan.is_done_by(shorter) and goes_on(shorter.walk, longer.walk)
  require every person: Person {
    if shorter.has_put_right(person) { longer.has_put_right(person) }
  }

  claim plan.is_done_by(longer)

  if plan.ending is not none {
    if longer.walk.met.get(shorter.walk.met.size) is some(next) {
      prove shorter.walk.can_cross(next)
    }
  }
}

spec fn size_of(group: [Person]) -> Int { Person.all.count(person => group.has(person)) }

// It's larger, or else it's as large and has the first person on whom the two differ.
pub spec fn beats(group: [Person], rival: [Person]) -> Bool {
  size_of(group) > size_of(rival)
    or (size_of(group) == size_of(rival) and any first: Person {
      group.has(first) and not rival.has(first) and every earlier: Person {
        if Int(earlier) < Int(first) { group.has(earlier) == rival.has(earlier) }
      }
    })
}

// The same ending, with the best group of these candidates that one evening can put right.
pub fn Plan.with_best_group(self, start: Walk, candidates: [Person]) -> Plan {
  require start.met.is_empty()
  claim result.ending == @ending and can_be_done(result, Evening(start))
  claim every person in result.people { candidates.has(person) }
  claim every rival: Plan {
    if rival.ending == @ending
        and (every person in rival.people { candidates.has(person) })
        and can_be_done(rival, Evening(start)) {
      not beats(rival.people, result.people)
    }
  }

  home = Evening(start)
  ending_alone = Plan { ending: @ending }
  evenings = best_outcomes(home)
  fitting = evenings.filter(evening => ending_alone.is_done_by(evening))
  best = fitting.max_by(evening => rank(helped_by(evening, candidates)))
    else panic("a plan's ending can be reached")
  plan = Plan { ..self, people: helped_by(best, candidates) }
  prove leads_to(home, best) and plan.is_done_by(best)
  prove every rival: Plan, later: Evening {
    if rival.ending == @ending
        and (every person in rival.people { candidates.has(person) })
        and leads_to(home, later)
        and rival.is_done_by(later) {
      not beats(rival.people, plan.people)
    }
  } by {
    if evenings.first_where(evening => does_as_much(evening, later)) is some(longer) {
      going_on_undoes_nothing(rival, later, longer)
      prove ending_alone.is_done_by(longer)
      prove fitting.has(longer)
      whole = helped_by(longer, candidates)
      prove rank(whole) <= rank(plan.people)
      no_part_beats_a_higher_rank(rival.people, whole, plan.people)
    }
  }

  plan
}

spec fn does_as_much(longer: Evening, shorter: Evening) -> Bool {
  goes_on(shorter.walk, longer.walk) and every person: Person {
    if shorter.has_put_right(person) { longer.has_put_right(person) }
  }
}

// How the evening turns out by each whole route, with the best words.
fn best_outcomes(home: Evening) -> List<Evening> {
  require home.stage == :choosing
  claim every outcome in result { leads_to(home, outcome) }
  claim every later: Evening {
    if leads_to(home, later) {
      any outcome in result { does_as_much(outcome, later) }
    }
  }

  routes = full_walks(home.walk)
  outcomes = routes.map(route => home.at_best(route))
  prove every later: Evening {
    if leads_to(home, later) {
      any outcome in outcomes { does_as_much(outcome, later) }
    }
  } by {
    if routes.find_where(whole => goes_on(later.walk, whole)) is some(at) {
      prove does_as_much(outcomes[at], later)
    }
  }

  outcomes
}

fn helped_by(evening: Evening, candidates: [Person]) -> List<Person> {
  claim every person: Person {
    result.has(person) == (candidates.has(person) and evening.has_put_right(person))
  }

  Person.all.filter(person => candidates.has(person) and evening.has_put_right(person))
}

fn rank(group: [Person]) -> (Int, List<Bool>) {
  (Person.all.count(person => group.has(person)), Person.all.map(person => group.has(person)))
}

// This is why only the whole group that an evening puts right needs ranking.
proof fn no_part_beats_a_higher_rank(part: [Person], whole: [Person], higher: [Person]) {
  require every person in part { whole.has(person) }
  require rank(whole) <= rank(higher)
  claim not beats(part, higher)
}

pub table Prospect | words: Str {
  possible         | "Your plan is still possible"
  out_of_reach     | "Your plan is out of reach tonight"
  done             | "You did all that you planned"
  put_off          | "Your plan will keep for another evening"
}

// There's nothing to say of an empty plan.
pub fn Plan.prospect(self, evening: Evening) -> Prospect? {
  claim (result is none) == (@ending is none and @people.size == 0)
  claim if result is some(prospect) {
    match prospect {
      :possible => evening.stage != :posted and can_be_done(self, evening)
      :out_of_reach => evening.stage != :posted and not can_be_done(self, evening)
      :done => evening.stage == :posted and @is_done_by(evening)
      :put_off => evening.stage == :posted and not @is_done_by(evening)
    }
  }

  if @is_empty() { return none }
  if evening.stage == :posted {
    return if @is_done_by(evening) { :done } else { :put_off }
  }

  if @is_possible(evening) { :possible } else { :out_of_reach }
}

fn Plan.is_kept_by_crossing(self, evening: Evening, next: Person) -> Bool {
  claim result == can_be_done_by_crossing(self, evening, next)

  if evening.stage != :choosing or not evening.walk.can_cross(next) { return false }
  var onward = copy evening
  onward.cross(next)
  @is_possible(onward)
}

fn Plan.is_kept_by_stopping(self, evening: Evening) -> Bool {
  claim result == can_be_done_by_stopping(self, evening)

  @is_done_by(evening.at_best(evening.walk))
}

// The player is guided, by the three answers below, only while the plan is said to be possible.
fn Plan.is_guiding(self, evening: Evening) -> Bool {
  claim result == is_still_possible(self, evening)

  @prospect(evening) == some(:possible)
}

spec fn is_still_possible(plan: Plan, evening: Evening) -> Bool {
  not plan.is_empty() and evening.stage != :posted and can_be_done(plan, evening)
}

pub table Advice | words: Str {
  keeps          | "Keeps to your plan"
  gives_up       | "Gives up your plan"
}

pub fn Plan.advice_on(self, evening: Evening, next: Person) -> Advice? {
  claim (result == some(:keeps))
    == (not @is_empty() and can_be_done_by_crossing(self, evening, next))
  claim (result is not none)
    == (is_still_possible(self, evening)
      and evening.stage == :choosing
      and evening.walk.can_cross(next))

  if evening.stage != :choosing or not evening.walk.can_cross(next) { return none }
  if not @is_guiding(evening) { return none }
  if @is_kept_by_crossing(evening, next) { :keeps } else { :gives_up }
}

pub fn Plan.warns_of_stopping(self, evening: Evening) -> Bool {
  claim result == (is_still_possible(self, evening) and not can_be_done_by_stopping(self, evening))

  @is_guiding(evening) and not @is_kept_by_stopping(evening)
}

// Whether to mark the topic, or the letter, that would give them this.
pub fn Plan.calls_for(self, evening: Evening, person: Person, gift: Gift) -> Bool {
  claim result
    == (is_still_possible(self, evening) and @has(:put_right(person)) and gift == person.needs())

  @people.has(person) and gift == person.needs() and @is_guiding(evening)
}

// The harm that advice must never do: call a plan possible, and warn against every move there is.
pub proof fn some_move_keeps_to_it(plan: Plan, evening: Evening, later: Evening) {
  require evening.stage == :choosing and leads_to(evening, later) and plan.is_done_by(later)
  claim can_be_done_by_stopping(plan, evening) or any next: Person {
    evening.walk.can_cross(next) and can_be_done_by_crossing(plan, evening, next)
  }

  if later.walk.met.get(evening.walk.met.size) is some(next) {
    prove evening.walk.can_cross(next) and can_be_done_by_crossing(plan, evening, next)
  }
}
