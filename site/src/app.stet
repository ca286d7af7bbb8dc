import widgets/dialog
import ./game
import ./views/crossroads { Crossroads }
import ./views/epilogue { Epilogue }
import ./views/goodbye { Goodbye, Pockets }
import ./views/letters { WritingDesk }
import ./views/town_map { TownMap }

view Page() {
  <div class="game dark" on.keydown.escape={game.pick(none)}>
    <header class="masthead"><h1>"Seven Bridges, " <i>"Last Evening"</i></h1></header>
    <main class="evening">
      <TownMap key={game.chart.number}/>
      <div class="paper light">
        if game.evening.companion() is some(person) {
          <Goodbye person={person} key={game.evening.stage}/>
        } else if game.is_choosing {
          <Crossroads/>
        } else if game.evening.stage == :writing {
          <WritingDesk/>
        } else {
          <Epilogue/>
        }
        if not game.evening.is_over() { <Pockets/> }
      </div>
    </main>
    <dialog.ConfirmDialog/>
  </div>
}
