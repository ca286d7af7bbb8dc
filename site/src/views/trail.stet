// The walker, the way they have come, and the way they are thinking of going.
import ../game
import ../map/crowd { MapSize }
import ../map/land { height, width }
import ../map/point { Point, first_stretch, length_of, path_through }
import ../map/streets
import ./bridges { At }

// In the map's units a second. Someone who has fallen behind the story hurries.
const strolling_pace = 130.0

pub view Trail() {
  live walk = game.evening.walk
  live route = streets.route(game.chart, @walk, is_on_bridge: game.is_on_bridge)
  live goal = length_of(@route)
  var walked = @goal
  live behind = first_stretch(@route, @walked)

  task stroll {
    restart on @goal

    if @walked > @goal or Window.matches_media("(prefers-reduced-motion: reduce)") {
      @walked = @goal
    }

    pace = max(strolling_pace, (@goal - @walked) / 1.5)
    var last_frame = await Window.next_frame()
    while @walked < @goal {
      now = await Window.next_frame()
      @walked = min(@goal, @walked + pace * (now - last_frame) / 1000.0)
      last_frame = now
    }
  }

  <svg class="layer" viewBox="0 0 {width} {height}" aria-hidden="true">
    <path class="afterglow" d={path_through(@behind)}/>
    <path class="trail" d={path_through(@behind)}/>
    if game.considered is some(person) {
      <path class="intention" d={path_through(streets.crossing(game.chart, @walk.here(), person))}/>
    }
  </svg>
  if not game.has_sailed {
    <At point={@behind[@behind.size - 1]}><Walker is_moving={@walked < @goal}/></At>
  }
}

// In cqw, of which the drawing is 100 wide.
fn step_aside_on(size: MapSize) -> Point { game.crowd.step_aside(size).times(100.0 / width) }

view Walker(is_moving: Bool) {
  live small = step_aside_on(:small)
  live medium = step_aside_on(:medium)
  live large = step_aside_on(:large)

  <div
    class="walker"
    class.moving={is_moving}
    role="img"
    aria-label="You"
    style.--small="{@small.x}cqw, {@small.y}cqw"
    style.--medium="{@medium.x}cqw, {@medium.y}cqw"
    style.--large="{@large.x}cqw, {@large.y}cqw"
  >
    <svg viewBox="-16 -40 32 42">
      <path class="coat" d="M-4 -26h8l5 18h-4l-1 8h-3l-1 -8l-1 8h-3l-1 -8h-4Z"/>
      <circle class="coat" cy="-30" r="4.5"/>
      <path class="hat" d="M-7 -32h14l-3 -1.5v-4.5h-8v4.5Z"/>
      <path class="hat" d="M-15 -13h9v8h-9Z"/>
      <path class="arm" d="M3 -23l8 3v3M-4 -23l-6 10"/>
      <rect class="lantern" x="8" y="-17" width="6" height="8" rx="2"/>
    </svg>
  </div>
}
