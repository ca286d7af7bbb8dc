// What the player has learned of each person. It's worked out from the saved evenings, and has no
// save of its own.
import ./evening { Evening }
import ./journal { Journals }
import ./people { Gift, Person }
import ./script

// Each part is none until it has been learned.
pub data Entry { trouble: Text?, gift: Gift?, cure: Gift? }

// In any town, and whether or not it's finished.
spec fn is_saved(journals: Journals, evening: Evening) -> Bool {
  any _, journal in journals.by_town { journal.tonight == evening or journal.past.has(evening) }
}

// Nothing is handed over until the greeting has been answered.
spec fn has_parted_from(evening: Evening, person: Person) -> Bool {
  evening.walk.met.has(person)
    and not (evening.stage == :greeting and evening.walk.met.last() == person)
}

proof fn a_gift_is_from_its_giver(evening: Evening, person: Person) {
  claim evening.gathered().has(person.gives()) == has_parted_from(evening, person)
}

pub fn entry_for(journals: Journals, person: Person) -> Entry {
  spec has_met = any evening: Evening {
    is_saved(journals, evening) and evening.walk.met.has(person)
  }

  spec has_parted = any evening: Evening {
    is_saved(journals, evening) and has_parted_from(evening, person)
  }

  spec has_cured = any evening: Evening {
    is_saved(journals, evening) and evening.has_put_right(person)
  }

  claim if has_met { result.trouble == script.trouble(person) } else { result.trouble is none }
  claim if has_parted { result.gift == person.gives() } else { result.gift is none }
  claim if has_cured { result.cure == person.needs() } else { result.cure is none }

  // A cure never names a gift whose giver the player hasn't met.
  claim if result.cure is some(gift) {
    any evening: Evening {
      is_saved(journals, evening) and evening.walk.met.any(giver => giver.gives() == gift)
    }
  }

  prove every evening: Evening {
    evening.gathered().has(person.gives()) == has_parted_from(evening, person)
  } by {
    a_gift_is_from_its_giver(evening, person)
  }

  is_met = on_any_evening(journals, evening => evening.walk.met.has(person))
  is_received = on_any_evening(journals, evening => evening.gathered().has(person.gives()))
  is_cured = on_any_evening(journals, evening => evening.has_put_right(person))
  Entry {
    trouble: if is_met { script.trouble(person) } else { none },
    gift: if is_received { person.gives() } else { none },
    cure: if is_cured { person.needs() } else { none },
  }
}

// Those whose cures the notebook shows.
pub fn curable(journals: Journals) -> List<Person> {
  claim every person: Person {
    result.has(person) == (entry_for(journals, person).cure is not none)
  }

  Person.all.filter(person => entry_for(journals, person).cure is not none)
}

fn on_any_evening(journals: Journals, happened: pure fn(Evening) -> Bool) -> Bool {
  journals.by_town.any((_, journal) => happened(journal.tonight) or journal.past.any(happened))
}
