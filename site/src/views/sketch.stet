// Small ink maps, for the atlas and the list of towns.
import ../endings { Ending }
import ../game
import ../map/chart as charts { Chart }
import ../map/land { height, width }
import ../map/point { path_through }
import ../map/streets
import ../people { Person }
import ../walk { Walk }

pub view TownSketch(chart: Chart, missed: [Person] = [], children: view()) {
  <svg class="sketch" viewBox="0 0 {width} {height}" aria-hidden="true">
    <path class="land" d={streets.shores_path(chart)}/>
    for person in Person.all {
      (from, to) = streets.deck(chart, person)
      <path class="span" class.missed={missed.has(person)} d={path_through([from, to])}/>
    }
    children()
  </svg>
}

// Without a walk, it shows only where the ending is and whom it misses.
pub view Sketch(ending: Ending, walk: read Walk?) {
  live last_stop = streets.square(game.chart, ending.district)

  <TownSketch chart={game.chart} missed={ending.missed}>
    if walk is some(taken) {
      home = streets.square(game.chart, taken.stops[0])
      <path class="ink" d={path_through(streets.route(game.chart, taken))}/>
      <circle class="home" cx={home.x} cy={home.y} r="20"/>
    }
    <circle class="last-stop" cx={@last_stop.x} cy={@last_stop.y} r="26"/>
  </TownSketch>
}
