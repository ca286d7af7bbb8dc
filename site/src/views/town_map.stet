// The map. The drawing keeps its shape in the middle, and the land runs on to fill the rest.
import ../game
import ../map/land { height, width }
import ../map/streets
import ../outlook { standing_of }
import ../people { Person }
import ../wording
import ./bridges { At, BridgeDeck, Pin }
import ./ground { Ground }
import ./trail { Trail }

pub view TownMap() {
  live walk = game.evening.walk
  live standings = Person.all.map(person => standing_of(person, game.evening, game.considered))
  live clear_if_medium = game.crowd.clear_names(:medium)
  live clear_if_large = game.crowd.clear_names(:large)

  <section
    class="map"
    aria-label="Map of {game.chart.name}"
    class.dawn={game.has_sailed}
    style.--night={if game.has_sailed { 0.0 } else { F64(@walk.met.size) / 6.0 }}
  >
    <div class="sheet">
      <Ground chart={game.chart}/>
      <svg class="layer" viewBox="0 0 {width} {height}" aria-hidden="true">
        for person in Person.all {
          <BridgeDeck chart={game.chart} person={person} standing={@standings[Int(person)]}/>
        }
      </svg>
      <Trail/>
      for district in game.chart.layout.land.districts() {
        <At point={streets.square(game.chart, district)}>
          <span
            class="district"
            class.here={district == @walk.here()}
            class.clear-if-medium={@clear_if_medium.has(district)}
            class.clear-if-large={@clear_if_large.has(district)}
          >
            {game.chart.district_name(district)}
          </span>
        </At>
      }
      for person in Person.all {
        <Pin person={person} standing={@standings[Int(person)]}/>
      }
    </div>
    <p class="caption" role="status" class.warns={@standings.has(:at_stake)}>
      <span>{caption()}</span>
    </p>
  </section>
}

fn caption() -> Text {
  walk = game.evening.walk
  if game.considered is some(person) { return wording.crossing_caption(game.chart, walk, person) }

  if game.noticed is some(person) { return wording.whereabouts(game.chart, game.evening, person) }
  if game.is_choosing {
    return "Choose someone on a lit bridge, to see what the crossing would cost."
  }

  if game.has_sailed { return "Dawn in {game.chart.name}. The steamer has gone." }
  "{wording.hour_after(walk.met.size)} in {game.chart.name}."
}
