// A goodbye on a bridge: the greeting, the one thing that's brought up, and the parting.
import ../game
import ../people { Gift, Person }
import ../script
import ../wording { hour_after }
import ./parts { GiftIcon, Prose }
import ./plan_widgets { PlanMark }
import ./portrait { Portrait }

const silence = "Just stay a while"

pub view Goodbye(person: Person) {
  <article class="scene">
    <header class="meeting">
      <Portrait person={person}/>
      <div>
        <p class="eyebrow">
          "{hour_after(game.evening.walk.met.size)} · {game.chart.bridge_name(person)}"
        </p>
        <h2 tabindex="-1" autofocus>{person.called}</h2>
        <p class="relation">{person.relation}</p>
      </div>
    </header>
    if game.evening.stage == :greeting {
      <Greeting person={person}/>
    } else {
      <Parting person={person}/>
    }
  </article>
}

view Greeting(person: Person) {
  live gathered = game.evening.gathered()

  <div class="prose"><Prose text={script.greeting(person)}/></div>
  <p class="aside">
    if @gathered.is_empty() {
      "You have come with empty pockets, and no news."
    } else {
      "There is time for one thing."
    }
  </p>
  <div class="options topics" role="group" aria-label="What to bring up">
    for gift in @gathered {
      <Topic person={person} gift={gift}/>
    }
    <Topic person={person} gift={none}/>
  </div>
}

view Topic(person: Person, gift: Gift?) {
  <button class="plain option" on.click={game.bring_up(gift)}>
    <GiftIcon gift={gift}/>
    <span class="prompt">{gift?.prompt else silence}</span>
    if gift is some(topic) {
      <span class="marks">
        <PlanMark person={person} gift={topic}/>
        if game.things_said.has((person, topic)) { <small class="repeat">"said before"</small> }
      </span>
    }
  </button>
}

view Parting(person: Person) {
  live reply = script.reply(game.evening, game.evening.walk.met.size - 1)
  live gift = person.gives()

  <div class="prose reply"><Prose text={@reply.text}/></div>
  if game.evening.has_put_right(person) { <p class="mended">"You have put something right."</p> }
  <div class="prose parting"><Prose text={script.parting(person)}/></div>
  <p class="received">
    <GiftIcon gift={@gift}/>
    <span class="option-text">
      <span class="eyebrow">
        if @gift.kind == :news { "News" } else { "A keepsake" }
      </span>
      <b>{@gift.title}</b>
    </span>
  </p>
  <footer class="actions">
    <button class="primary" on.click={game.walk_on()}>
      "Walk on to {game.chart.district_name(game.evening.walk.here())}"
    </button>
  </footer>
}

pub view Pockets() {
  live gathered = game.evening.gathered()

  <section class="pockets" aria-label="What you carry">
    <h2 class="eyebrow">"You carry"</h2>
    <ul>
      for gift in @gathered {
        <li><GiftIcon gift={gift}/><span>{gift.title}</span></li>
      }
    </ul>
    if @gathered.is_empty() {
      <p>"Nothing yet." <span>" Each goodbye leaves you news or a keepsake."</span></p>
    }
  </section>
}
