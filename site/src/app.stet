import router
import ./map/chart { Chart, TownNumber }
import ./views/town_map { TownMap }

// The year in which Euler wrote about the bridges of Königsberg.
const first_town = 1736

live town = Chart(asked_town() else first_town)

fn asked_town() -> TownNumber? { TownNumber.of(try (try router.query("town")).to_int()) }

view Page() {
  <main class="game dark"><TownMap chart={@town}/></main>
}
