// Each town's plan. They're saved apart from the journals, so nothing here can touch a walk.
import json { Json }
import ./best_group { beats, with_best_group }
import ./evening { Evening }
import ./map/chart { TownNumber }
import ./people { Person }
import ./plan { Aim, Plan, can_be_done }
import ./walk { Walk }

pub data Plans { by_town: Map<TownNumber, Plan> = Map() }
pub Plans is Json

// All that a plan depends on. `curable` is those whose cures the notebook shows.
pub data Setting { town: TownNumber, start: Walk, curable: List<Person> } where start.met.is_empty()

// The notebook shows each of its cures, and some evening from home does all of it.
spec fn is_allowed(plan: Plan, setting: Setting) -> Bool {
  (every person in plan.people { setting.curable.has(person) })
    and can_be_done(plan, Evening(setting.start))
}

fn Setting.allows(self, plan: Plan) -> Bool {
  claim result == is_allowed(plan, self)

  plan.people.all(person => @curable.has(person)) and plan.is_possible(Evening(@start))
}

// Damage can take a cure out of the notebook, and the plan mustn't then give it away. It can also
// leave a plan that no evening could do, which is passed over.
pub fn Plans.open(self, setting: Setting) -> Plan {
  claim result.is_empty() or is_allowed(result, setting)
  claim if @by_town.get(setting.town) is some(kept) {
    if is_allowed(kept, setting) { result == kept }
  } else {
    result.is_empty()
  }

  kept = @by_town.get(setting.town) else return Plan {}
  known = Plan { ..kept, people: kept.people.filter(person => setting.curable.has(person)) }
  if setting.allows(known) { known } else { Plan {} }
}

// Returns false if the addition is refused. How tonight's walk is going makes no difference.
pub fn Plans.add(edit self, setting: Setting, aim: Aim) -> Bool {
  spec wanted = (old self).open(setting).plus(aim)
  claim result == is_allowed(wanted, setting)
  claim if result { @open(setting) == wanted } else { identical(self, old self) }
  claim every other: TownNumber {
    other == setting.town or @by_town.get(other) == (old @by_town).get(other)
  }

  larger = @open(setting).plus(aim)
  if not setting.allows(larger) { return false }
  @by_town[setting.town] = larger
  true
}

pub fn Plans.remove(edit self, setting: Setting, aim: Aim) {
  claim every other: Aim {
    @open(setting).has(other) == (other != aim and (old self).open(setting).has(other))
  }

  claim every other: TownNumber {
    other == setting.town or @by_town.get(other) == (old @by_town).get(other)
  }

  larger = @open(setting)
  smaller = larger.minus(aim)
  prove every later: Evening {
    if larger.is_done_by(later) { smaller.is_done_by(later) }
  }

  prove smaller.is_empty() or is_allowed(smaller, setting)
  @by_town[setting.town] = smaller
}

// Returns the new plan. It's chosen among those whose cures are known, since a plan marks the words
// that would put its people right.
pub fn Plans.choose_best(edit self, setting: Setting) -> Plan {
  claim is_allowed(result, setting) and @by_town.get(setting.town) == result
  claim result.ending == (old self).open(setting).ending
  claim every rival: Plan {
    if rival.ending == result.ending and is_allowed(rival, setting) {
      not beats(rival.people, result.people)
    }
  }

  claim every other: TownNumber {
    other == setting.town or @by_town.get(other) == (old @by_town).get(other)
  }

  best = with_best_group(@open(setting), setting.start, setting.curable)
  @by_town[setting.town] = best
  best
}
