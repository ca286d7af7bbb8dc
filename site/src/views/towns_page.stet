// The towns that have been walked, and a few that haven't.
import ../atlas { found, plates }
import ../game
import ../map/chart as charts { Chart, TownNumber, last_town }
import ./sketch { TownSketch }

const suggestions = 5

pub view TownsPage(on.travel) {
  live visited = if game.journals.by_town.has(game.chart.number) {
    game.journals.by_town.keys()
  } else {
    game.journals.by_town.keys() + [game.chart.number]
  }

  var further_on = random_towns()

  <div class="album">
    <hgroup>
      <h2>"Towns along the river"</h2>
      <p>
        "The same seven people wait in every town, but the rivers run differently. Each town keeps "
        "its own atlas, and a walk that you leave will wait for you. The page’s address leads a friend to the town you’re in."
      </p>
    </hgroup>
    <div class="plates visited">
      for number in @visited { <TownCard number={number} on.travel={on.travel()}/> }
    </div>
    <header>
      <h3>"Further downstream"</h3>
      <button on.click={@further_on = random_towns()}>"Show me others"</button>
    </header>
    <div class="plates unvisited">
      for number in @further_on if not @visited.has(number) {
        <TownCard number={number} on.travel={on.travel()}/>
      }
    </div>
  </div>
}

fn random_towns() -> List<TownNumber> {
  first = Random.below(last_town)
  List.filled_by(suggestions, i => (first + i) % last_town + 1)
}

view TownCard(number: TownNumber, on.travel) {
  live chart = Chart(number)
  live start = @chart.layout.start
  live all = plates(@start, game.journals.open(number, @start).finished())

  <a
    class="plate found"
    href="?town={number}"
    aria-current={if number == game.chart.number { "true" }}
    on.click={on.travel()}
  >
    <TownSketch chart={@chart}></TownSketch>
    <b>"{@chart.name}, no. {number}"</b>
    <small>"{found(@all)} of {@all.size} endings found"</small>
  </a>
}
