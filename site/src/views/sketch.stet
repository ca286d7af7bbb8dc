// A small ink map of one ending, for the atlas.
import ../endings { Ending }
import ../game
import ../map/land { height, width }
import ../map/point { path_through }
import ../map/streets
import ../people { Person }
import ../walk { Walk }

live shores = streets.shores_path(game.chart)

// Without a walk, it shows only where the ending is and whom it misses.
pub view Sketch(ending: Ending, walk: Walk?) {
  live last_stop = streets.square(game.chart, ending.district)

  <svg class="sketch" viewBox="0 0 {width} {height}" aria-hidden="true">
    <path class="land" d={@shores}/>
    for person in Person.all {
      (from, to) = streets.deck(game.chart, person)
      <path class="span" class.missed={ending.missed.has(person)} d={path_through([from, to])}/>
    }
    if walk is some(taken) {
      home = streets.square(game.chart, taken.stops[0])
      <path class="ink" d={path_through(streets.route(game.chart, taken))}/>
      <circle class="home" cx={home.x} cy={home.y} r="20"/>
    }
    <circle class="last-stop" cx={@last_stop.x} cy={@last_stop.y} r="26"/>
  </svg>
}
