// A bridge, and the pin that shows who is waiting on it.
import browser
import icons { Icon }
import math { tau }
import ../advice { advice_on }
import ../game
import ../map/chart { Chart }
import ../map/land { height, width }
import ../map/point { Point }
import ../map/streets
import ../outlook { Standing }
import ../people { Person }
import ../plan_state
import ./crossroads { bring_way_to_button }
import ./portrait { Portrait }
import ./toll { Toll }

pub view BridgeDeck(chart: Chart, person: Person, standing: Standing) {
  (from, to) = streets.deck(chart, person)
  middle = streets.waiting_place(chart, person)
  half = from.distance_to(to) / 2.0
  degrees = (to.y - from.y).atan2(to.x - from.x) * 360.0 / tau
  outline = "M{-half} -15Q0 -8 {half} -15V15Q0 8 {-half} 15Z"

  <g class="bridge {standing.name}" transform="translate({middle.x} {middle.y})">
    <path class="shadow" d={outline} transform="translate(0 8) rotate({degrees})"/>
    <g transform="rotate({degrees})">
      <path class="deck" d={outline}/>
      <path class="parapet" d="M{-half} -15Q0 -8 {half} -15M{half} 15Q0 8 {-half} 15"/>
      for side in [-1, 1] {
        for y in [-15, 15] {
          <circle class="lamp" cx={F64(side) * half} cy={y} r="3.5"/>
        }
      }
    </g>
  </g>
}

// Puts some HTML at a point of the map, where it keeps a readable size however small the map is.
pub view At(point: Point, children: view()) {
  <div
    class="at"
    style.--across="{point.x * 100.0 / width}%"
    style.top="{point.y * 100.0 / height}%"
  >
    children()
  </div>
}

pub view Pin(person: Person, standing: Standing) {
  // A browser moves a finger's click onto whatever it takes to be meant, so this is noted earlier.
  var hit = Hit.nobody

  live is_picked = standing == :next and game.picked == person
  live label = if @is_picked { "Cross to {person.called}" } else { "{person.called}" }
  live keeps_plan = advice_on(plan_state.plan, game.evening, person) == some(:keeps)
  live of_plan = if @keeps_plan { ", keeps to your plan" } else { "" }

  <At point={streets.waiting_place(game.chart, person)}>
    <button
      class="plain pin {standing.name}"
      class.picked={@is_picked}
      aria-label="{@label} on {game.chart.bridge_name(person)}: {standing.words}{@of_plan}"
      on.pointerenter={game.hover(person)}
      on.pointerleave={game.hover(none)}
      on.pointerdown={@hit = hit_at(event.client_x, event.client_y)}
      on.pointercancel={@hit = :nobody}
      on.click={
        is_by_key = event.click_count == 0
        if is_by_key { pick_or_cross(person) } else { press_by_pointer(@hit, person) }
        @hit = :nobody
      }
    >
      <span class="name" data-part-of={person.name}>
        if @is_picked { "Cross" } else { {person.called} }
      </span>
      <span class="head" data-part-of={person.name}>
        <Portrait person={person}/>
        if game.evening.walk.met.find(person) is some(i) {
          <span class="seal order">"{i + 1}"</span>
        }
        if standing == :out_of_reach { <span class="seal"><Icon name={icons.mail}/></span> }
        if @keeps_plan { <span class="seal keeps"><Icon name={icons.flag}/></span> }
      </span>
    </button>
    if standing == :next { <Toll person={person}/> }
  </At>
}

// Whose names or faces are drawn where a finger or the mouse went down.
type Hit = nobody | one(Person) | several(topmost: Person)

fn hit_at(x: F64, y: F64) -> Hit {
  drawn = document.elements_from_point(x, y).filter_map(element => {
    part = try element.closest("[data-part-of]")
    Person.from_name(try part.get_attribute("data-part-of"))
  })

  topmost = drawn.first() else return :nobody
  if drawn.all(person => person == topmost) { :one(topmost) } else { :several(topmost) }
}

// A press is about whoever is seen there, whichever pin heard it. A crossing can't be undone, so
// where there's any doubt, the press only picks.
fn press_by_pointer(hit: Hit, heard_by: Person) {
  match hit {
    :one(person) => pick_or_cross(person)
    :several(topmost) => pick_on_map(topmost)
    :nobody => pick_on_map(heard_by)
  }
}

fn pick_or_cross(person: Person) {
  if game.picked == person { game.cross(person) } else { pick_on_map(person) }
}

fn pick_on_map(person: Person) {
  game.pick(person)
  if game.considered == person { bring_way_to_button(person) }
}
