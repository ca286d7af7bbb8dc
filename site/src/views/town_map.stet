// The map. The drawing keeps its shape in the middle, and the land runs on to fill the rest.
import ../map/chart { Chart }
import ../map/land { height, width }
import ../map/streets
import ../outlook { standing_of }
import ../people { Person }
import ./bridges { At, BridgeDeck, Pin }
import ./ground { Ground }

pub view TownMap(chart: Chart) {
  live walk = chart.layout.start
  live standings = Person.all.map(person => standing_of(person, @walk, none))

  <section class="map" aria-label="Map of {chart.name}">
    <div class="sheet">
      <Ground chart={chart}/>
      <svg class="layer" viewBox="0 0 {width} {height}" aria-hidden="true">
        for person in Person.all {
          <BridgeDeck chart={chart} person={person} standing={@standings[Int(person)]}/>
        }
      </svg>
      for district in chart.layout.land.districts() {
        <At point={streets.square(chart, district)}>
          <span class="district" class.here={district == @walk.here()}>
            {chart.district_name(district)}
          </span>
        </At>
      }
      for person in Person.all {
        <Pin chart={chart} person={person} standing={@standings[Int(person)]}/>
      }
    </div>
  </section>
}
