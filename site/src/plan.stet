// What the player means to do with an evening, and whether it can be done.
import json { Json }
import ./endings { Ending, ending_of, full_walks }
import ./evening { Evening, leads_to }
import ./people { Person }
import ./walk { goes_on }

// An ending to reach, and some people to put right.
pub data Plan { ending: Ending? = none, people: List<Person> = [] }
pub Plan is Json

pub type Aim = reach(Ending) | put_right(Person)

pub fn Plan.is_empty(self) -> Bool { @ending is none and @people.is_empty() }

pub fn Plan.has(self, aim: Aim) -> Bool {
  match aim {
    :reach(ending) => @ending == ending
    :put_right(person) => @people.has(person)
  }
}

// A second ending replaces the first.
pub fn Plan.plus(self, aim: Aim) -> Plan {
  claim every other: Aim {
    result.has(other)
      == (other == aim or (@has(other) and not (aim is :reach(_) and other is :reach(_))))
  }

  match aim {
    :reach(ending) => Plan { ..self, ending }
    :put_right(person) => Plan {
      ..self,
      people: Person.all.filter(other => other == person or @people.has(other)),
    }
  }
}

pub fn Plan.minus(self, aim: Aim) -> Plan {
  claim every other: Aim { result.has(other) == (other != aim and @has(other)) }

  match aim {
    :reach(ending) => if @ending == ending { Plan { ..self, ending: none } } else { self }
    :put_right(person) => Plan { ..self, people: @people.filter(other => other != person) }
  }
}

// A walk that's cut short reaches no ending, but it can put people right.
pub fn Plan.is_done_by(self, evening: Evening) -> Bool {
  claim result
    == ((if @ending is some(ending) {
      ending == ending_of(evening.walk)
        and every person: Person { not evening.walk.can_cross(person) }
    })
      and every person: Person {
        if @has(:put_right(person)) { evening.has_put_right(person) }
      })

  (@ending is none or (@ending == ending_of(evening.walk) and evening.walk.choices().is_empty()))
    and @people.all(person => evening.has_put_right(person))
}

// Some one way of going on does all of it together.
pub spec fn can_be_done(plan: Plan, evening: Evening) -> Bool {
  any later: Evening { leads_to(evening, later) and plan.is_done_by(later) }
}

pub fn Plan.is_possible(self, evening: Evening) -> Bool {
  claim result == can_be_done(self, evening)

  if evening.is_over() { return @is_done_by(evening.at_best(evening.walk)) }
  routes = full_walks(evening.walk)
  can_do = routes.any(route => @is_done_by(evening.at_best(route)))
  prove every later: Evening {
    if leads_to(evening, later) and @is_done_by(later) { can_do }
  } by {
    if routes.first_where(whole => goes_on(later.walk, whole)) is some(route) {
      going_on_undoes_nothing(self, later, evening.at_best(route))
    }
  }

  can_do
}

// This is why only whole routes need trying: a walk that has reached an ending can't go on.
pub proof fn going_on_undoes_nothing(plan: Plan, shorter: Evening, longer: Evening) {
  require plan.is_done_by(shorter) and goes_on(shorter.walk, longer.walk)
  require every person: Person {
    if shorter.has_put_right(person) { longer.has_put_right(person) }
  }

  claim plan.is_done_by(longer)

  if plan.ending is not none {
    if longer.walk.met.get(shorter.walk.met.size) is some(next) {
      prove shorter.walk.can_cross(next)
    }
  }
}
