// Everything that's kept between visits: the evenings spent in each town.
import json { Json }
import ./evening { Evening }
import ./map/chart { TownNumber }
import ./walk { Walk }

pub data Journal { tonight: Evening }
pub Journal is Json

pub data Journals { by_town: Map<TownNumber, Journal> = Map() }
pub Journals is Json

// A journal that was kept on some other layout would put the wrong people on the map, so it's
// passed over.
pub fn Journals.open(self, town: TownNumber, start: Walk) -> Journal {
  require start.met.is_empty()
  claim result.tonight.walk.town == start.town

  if @by_town.get(town) is some(journal) and journal.tonight.walk.town == start.town {
    return journal
  }

  Journal { tonight: Evening(start) }
}
