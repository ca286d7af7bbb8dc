// Reads the saved plans, less strictly than the walks. A plan records nothing that happened and is
// quick to make again, and Plans.open passes over any that couldn't be done or would give a cure
// away. So a missing field takes its default, broken JSON isn't mended, and nobody is warned.
import json { Json, RawJson }
import ../map/chart { TownNumber }
import ../plan { Plan }
import ../town_plans { Plans }

// The outline of Plans, whose entries can then be read one at a time.
data PlansParts is Json { by_town: List<RawJson> }

// One town's damaged plan leaves the others, so long as the text is still JSON.
pub fn read_plans(text: Str) -> Plans? {
  parts = try json.try_decode<PlansParts>(text)
  entries = parts.by_town.filter_map(entry => json.try_decode<(TownNumber, Plan)>(entry.text()))
  Plans { by_town: Map.of(entries, entry => entry) }
}
