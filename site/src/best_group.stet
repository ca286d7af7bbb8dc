// The largest group that one evening can put right, for "Plan the best evening".
import ./endings { full_walks }
import ./evening { Evening, leads_to }
import ./people { Person }
import ./plan { Plan, can_be_done, going_on_undoes_nothing }
import ./walk { Walk, goes_on }

spec fn size_of(group: [Person]) -> Int { Person.all.count(person => group.has(person)) }

// It's larger, or else it's as large and has the first person on whom the two differ.
pub spec fn beats(group: [Person], rival: [Person]) -> Bool {
  size_of(group) > size_of(rival)
    or (size_of(group) == size_of(rival) and any first: Person {
      group.has(first) and not rival.has(first) and every earlier: Person {
        if Int(earlier) < Int(first) { group.has(earlier) == rival.has(earlier) }
      }
    })
}

// The same ending, with the best group of these candidates that one evening can put right.
pub fn with_best_group(plan: Plan, start: Walk, candidates: [Person]) -> Plan {
  require start.met.is_empty()
  claim result.ending == plan.ending and can_be_done(result, Evening(start))
  claim every person in result.people { candidates.has(person) }
  claim every rival: Plan {
    if rival.ending == plan.ending
        and (every person in rival.people { candidates.has(person) })
        and can_be_done(rival, Evening(start)) {
      not beats(rival.people, result.people)
    }
  }

  home = Evening(start)
  ending_alone = Plan { ending: plan.ending }
  evenings = best_outcomes(home)
  fitting = evenings.filter(evening => ending_alone.is_done_by(evening))
  best = fitting.max_by(evening => rank(helped_by(evening, candidates)))
    else panic("a plan's ending can be reached")
  chosen = Plan { ..plan, people: helped_by(best, candidates) }
  prove leads_to(home, best) and chosen.is_done_by(best)
  prove every rival: Plan, later: Evening {
    if rival.ending == plan.ending
        and (every person in rival.people { candidates.has(person) })
        and leads_to(home, later)
        and rival.is_done_by(later) {
      not beats(rival.people, chosen.people)
    }
  } by {
    if evenings.first_where(evening => does_as_much(evening, later)) is some(longer) {
      going_on_undoes_nothing(rival, later, longer)
      prove ending_alone.is_done_by(longer)
      prove fitting.has(longer)
      whole = helped_by(longer, candidates)
      prove rank(whole) <= rank(chosen.people)
      no_part_beats_a_higher_rank(rival.people, whole, chosen.people)
    }
  }

  chosen
}

spec fn does_as_much(longer: Evening, shorter: Evening) -> Bool {
  goes_on(shorter.walk, longer.walk) and every person: Person {
    if shorter.has_put_right(person) { longer.has_put_right(person) }
  }
}

// How the evening turns out by each whole route, with the best words.
fn best_outcomes(home: Evening) -> List<Evening> {
  require home.stage == :choosing
  claim every outcome in result { leads_to(home, outcome) }
  claim every later: Evening {
    if leads_to(home, later) {
      any outcome in result { does_as_much(outcome, later) }
    }
  }

  routes = full_walks(home.walk)
  outcomes = routes.map(route => home.at_best(route))
  prove every later: Evening {
    if leads_to(home, later) {
      any outcome in outcomes { does_as_much(outcome, later) }
    }
  } by {
    if routes.find_where(whole => goes_on(later.walk, whole)) is some(at) {
      prove does_as_much(outcomes[at], later)
    }
  }

  outcomes
}

fn helped_by(evening: Evening, candidates: [Person]) -> List<Person> {
  claim every person: Person {
    result.has(person) == (candidates.has(person) and evening.has_put_right(person))
  }

  Person.all.filter(person => candidates.has(person) and evening.has_put_right(person))
}

fn rank(group: [Person]) -> (Int, List<Bool>) {
  (Person.all.count(person => group.has(person)), Person.all.map(person => group.has(person)))
}

// This is why only the whole group that an evening puts right needs ranking.
proof fn no_part_beats_a_higher_rank(part: [Person], whole: [Person], higher: [Person]) {
  require every person in part { whole.has(person) }
  require rank(whole) <= rank(higher)
  claim not beats(part, higher)
}
