// What came of the evening.
import ../game
import ../people { Person }
import ../script
import ../wording { tally }
import ./parts { Prose }
import ./portrait { Portrait }

pub view Epilogue(on.atlas) {
  <article class="scene">
    <p class="eyebrow">"The next spring · Far away"</p>
    <h2 tabindex="-1" autofocus>"Word comes from {game.chart.name}"</h2>
    <p class="tally">{tally(game.evening)}</p>
    <ul class="fates">
      for person in game.evening.walk.met + game.evening.walk.missed() { <Fate person={person}/> }
    </ul>
    <footer class="actions pair pinned">
      <button on.click={on.atlas()}>"Open the atlas"</button>
      <button class="primary" on.click={game.begin_again()}>"Walk it again"</button>
    </footer>
  </article>
}

view Fate(person: Person) {
  live is_put_right = game.evening.has_put_right(person)

  <li class.put-right={@is_put_right}>
    <Portrait person={person}/>
    <div>
      <h3>
        <b>{person.called}</b>
        if @is_put_right { <small class="mended">"put right"</small> }
      </h3>
      <div class="prose"><Prose text={script.news_in_spring(game.evening, person)}/></div>
    </div>
  </li>
}
