import ./game
import ./views/crossroads { Crossroads }
import ./views/goodbye { Goodbye, Pockets }
import ./views/town_map { TownMap }

view Page() {
  <div class="game dark" on.keydown.escape={game.pick(none)}>
    <header class="masthead"><h1>"Seven Bridges, " <i>"Last Evening"</i></h1></header>
    <main class="evening">
      <TownMap key={game.chart.number}/>
      <div class="paper light">
        if game.evening.companion() is some(person) {
          <Goodbye person={person} key={game.evening.stage}/>
        } else {
          <Crossroads/>
        }
        <Pockets/>
      </div>
    </main>
  </div>
}
