import ./game
import ./views/crossroads { Crossroads }
import ./views/town_map { TownMap }

view Page() {
  <div class="game dark" on.keydown.escape={game.pick(none)}>
    <header class="masthead"><h1>"Seven Bridges, " <i>"Last Evening"</i></h1></header>
    <main class="evening">
      <TownMap key={game.chart.number}/>
      <div class="paper light">
        if game.is_choosing { <Crossroads/> }
      </div>
    </main>
  </div>
}
