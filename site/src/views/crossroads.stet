// Choosing the next bridge.
import icons { Icon }
import widgets/dialog
import ../advice { advice_on, warns_of_stopping }
import ../evening { Evening }
import ../foresight { lost_by_crossing, more_room_elsewhere, out_of_reach }
import ../game
import ../people { Person }
import ../plan_state
import ../wording { cost_of_crossing, hour_after, names_of, room_after_crossing }
import ./portrait { Portrait }

pub view Crossroads() {
  live walk = game.evening.walk
  live lost = out_of_reach(@walk)

  <article id="crossroads" class="scene">
    <p class="eyebrow">"{hour_after(@walk.met.size)} · {game.chart.district_name(@walk.here())}"</p>
    if @walk.met.is_empty() {
      <h2 tabindex="-1" autofocus>"Your steamer leaves at dawn"</h2>
      <p>
        "Seven people are waiting to say goodbye, one on each bridge of {game.chart.name}. "
        "Nobody who is leaving may cross a bridge twice, and no such walk takes in all seven. "
        "What one gives you, another may need."
      </p>
    } else {
      <h2 tabindex="-1" autofocus>"Which way now?"</h2>
    }
    if not @lost.is_empty() {
      <p class="aside">"There is no way left to reach {names_of(@lost)}."</p>
    }
    <div class="options" role="group" aria-label="Bridges from here">
      for person in @walk.choices() { <Way person={person}/> }
    </div>
    <footer class="actions" class.pinned={game.picked is not none}>
      if game.picked is some(person) and @walk.can_cross(person) {
        <button class="primary" on.click={game.cross(person)}>
          "Cross {game.chart.bridge_name(person)}"
        </button>
      } else {
        <button disabled>"Choose a bridge"</button>
      }
    </footer>
    if not @walk.met.is_empty() {
      <button class="link give-up" on.click={@asked_about = game.evening}>
        "End the walk here"
      </button>
    }
  </article>
}

var asked_about: Evening? = none
live gives_up_plan = @asked_about is some(evening) and warns_of_stopping(plan_state.plan, evening)

task ask_to_stop {
  run while @asked_about is not none

  // Another tab may change the plan while the question is open.
  restart on @gives_up_plan

  evening = copy @asked_about else return
  warning = if @gives_up_plan { " This gives up your plan." } else { "" }
  is_sure = await dialog.confirm(
    "End the walk here?",
    detail: "You would write to {names_of(evening.walk.missed())} instead.{warning}",
    accept: "Sit down and write",
    decline: "Keep walking",
  )

  // Another tab may have walked on while the question was open.
  if is_sure and game.evening == evening { game.stop() }
  @asked_about = none
}

// For a pick on the map. Coming to the way from the top leaves it as near to the Cross button as it
// can be. If there isn't room for all of it, its first lines show.
pub fn bring_way_to_button(person: Person) {
  Window.scroll("crossroads", 0, 0)
  Window.scroll_into_view("way-{person.name}")
}

// For a pick in the panel. This scrolls as little as it can, since the way is under the pointer. If
// there isn't room for all of its words, the first ones show.
fn nudge_way_into_view(person: Person) {
  Window.scroll_into_view("way-{person.name}-words")
  Window.scroll_into_view("way-{person.name}-name")
}

view Way(person: Person) {
  live walk = game.evening.walk
  live far_end = game.chart.district_name(@walk.town.bridge(person).far_end(@walk.here()))

  <button
    id="way-{person.name}"
    class="plain option way"
    data-way={person.name}
    aria-pressed={game.picked == person}
    on.pointerenter={game.hover(person)}
    on.pointerleave={game.hover(none)}
    on.click={
      game.pick(person)
      nudge_way_into_view(person)
    }
  >
    <Portrait person={person}/>
    <span id="way-{person.name}-words" class="option-text">
      <span id="way-{person.name}-name"><b>{person.called}</b>", {person.relation}"</span>
      <small class="route">"{game.chart.bridge_name(person)} to {@far_end}"</small>
      if advice_on(plan_state.plan, game.evening, person) is some(advice) {
        <small class="advice" class.dear={advice == :gives_up}>
          <Icon name={if advice == :keeps { icons.flag } else { icons.flag_off }}/>
          {advice.words}
        </small>
      }
      <small class="cost" class.dear={not lost_by_crossing(@walk, person).is_empty()}>
        {cost_of_crossing(@walk, person)}
      </small>
      <small class="room" class.dear={more_room_elsewhere(@walk, person) is not none}>
        {room_after_crossing(@walk, person)}
      </small>
    </span>
  </button>
}
