// Choosing the next bridge.
import widgets/dialog
import ../foresight { lost_by_crossing, more_room_elsewhere, out_of_reach }
import ../game
import ../people { Person }
import ../wording { cost_of_crossing, hour_after, names_of, room_after_crossing }
import ./portrait { Portrait }

pub view Crossroads() {
  live walk = game.evening.walk
  live lost = out_of_reach(@walk)

  <article class="scene">
    <p class="eyebrow">"{hour_after(@walk.met.size)} · {game.chart.district_name(@walk.here())}"</p>
    if @walk.met.is_empty() {
      <h2 tabindex="-1" autofocus>"Your steamer leaves at dawn"</h2>
      <p>
        "Seven people are waiting to say goodbye, one on each bridge of {game.chart.name}. "
        "Nobody who is leaving may cross a bridge twice, and no such walk takes in all seven. "
        "What one gives you, another may need."
      </p>
    } else {
      <h2 tabindex="-1" autofocus>"Which way now?"</h2>
    }
    if not @lost.is_empty() {
      <p class="aside">"There is no way left to reach {names_of(@lost)}."</p>
    }
    <div class="options" role="group" aria-label="Bridges from here">
      for person in @walk.choices() { <Way person={person}/> }
    </div>
    <footer class="actions" class.pinned={game.picked is not none}>
      if game.picked is some(person) and @walk.can_cross(person) {
        <button class="primary" on.click={game.cross(person)}>
          "Cross {game.chart.bridge_name(person)}"
        </button>
      } else {
        <button disabled>"Choose a bridge"</button>
      }
    </footer>
    if not @walk.met.is_empty() {
      <button class="link give-up" on.click={ask_to_stop()}>"End the walk here"</button>
    }
  </article>
}

action ask_to_stop() {
  skip if running

  asked_about = copy game.evening
  is_sure = await dialog.confirm(
    "End the walk here?",
    detail: "You would write to {names_of(asked_about.walk.missed())} instead.",
    accept: "Sit down and write",
    decline: "Keep walking",
  )

  // Another tab may have walked on while the question was open.
  if is_sure and game.evening == asked_about { game.stop() }
}

view Way(person: Person) {
  live walk = game.evening.walk
  live far_end = game.chart.district_name(@walk.town.bridge(person).far_end(@walk.here()))

  <button
    class="plain option way"
    data-way={person.name}
    aria-pressed={game.picked == person}
    on.pointerenter={game.hover(person)}
    on.pointerleave={game.hover(none)}
    on.click={game.pick(person)}
  >
    <Portrait person={person}/>
    <span class="option-text">
      <span><b>{person.called}</b>", {person.relation}"</span>
      <small class="route">"{game.chart.bridge_name(person)} to {@far_end}"</small>
      <small class="cost" class.dear={not lost_by_crossing(@walk, person).is_empty()}>
        {cost_of_crossing(@walk, person)}
      </small>
      <small class="room" class.dear={more_room_elsewhere(@walk, person) is not none}>
        {room_after_crossing(@walk, person)}
      </small>
    </span>
  </button>
}
