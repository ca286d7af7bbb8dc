// Everything that's kept between visits: the evenings spent in each town.
import json { Json }
import ./evening { Evening }
import ./map/chart { TownNumber }
import ./people { Gift, Person }
import ./walk { Walk }

pub data Journal { past: List<Evening> = [], tonight: Evening }
pub Journal is Json

pub data Journals { by_town: Map<TownNumber, Journal> = Map(), latest: TownNumber? = none }
pub Journals is Json

// A walk counts as soon as it's over, even if its letters are still being written.
pub fn Journal.finished(self) -> List<Evening> {
  if @tonight.is_over() { @past + [@tonight] } else { @past }
}

pub fn Journal.begin_again(edit self) {
  // Beginning again never loses a walk, or records one twice.
  claim @finished() == old @finished()
  claim if old @tonight.stage == :posted {
    @tonight.walk.met.is_empty() and @tonight.walk.town == old @tonight.walk.town
  } else {
    identical(self, old self)
  }

  if @tonight.stage != :posted { return }
  fresh = Evening(Walk(@tonight.walk.town, @tonight.walk.stops[0]))
  @past.push(replace(edit @tonight, fresh))
}

// A journal that was kept on some other layout would put the wrong people on the map, so it's
// passed over.
pub fn Journals.open(self, town: TownNumber, start: Walk) -> Journal {
  require start.met.is_empty()
  claim result.tonight.walk.town == start.town

  if @by_town.get(town) is some(journal) and journal.tonight.walk.town == start.town {
    return journal
  }

  Journal { tonight: Evening(start) }
}

// Everything that was brought up on a finished walk in any town, and with whom.
pub fn Journals.things_said(self) -> Set<(Person, Gift)> {
  var said = Set<(Person, Gift)>()
  for _, journal in @by_town {
    for evening in journal.finished() {
      for i, topic in evening.topics {
        if topic is some(gift) { said.add((evening.walk.met[i], gift)) }
      }
    }
  }

  said
}
