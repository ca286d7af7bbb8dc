// The map. The drawing keeps its shape in the middle, and the land runs on to fill the rest.
import ../map/chart { Chart }
import ./ground { Ground }

pub view TownMap(chart: Chart) {
  <section class="map" aria-label="Map of {chart.name}">
    <div class="sheet"><Ground chart={chart}/></div>
  </section>
}
