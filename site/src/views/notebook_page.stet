// The notebook: what the player has learned of each of the seven.
import ../game
import ../notebook { entry_for }
import ../people { Gift, Person }
import ./parts { GiftIcon }
import ./plan_widgets { PlanButton }
import ./portrait { Portrait }

pub view NotebookPage() {
  <div class="album">
    <hgroup>
      <h2>"Your notebook"</h2>
      <p>
        "What you have learned, on every evening and in every town. Once you know what puts someone "
        "right, you can add them to your plan for this town."
      </p>
    </hgroup>
    <div class="entries">
      for person in Person.all { <EntryCard person={person}/> }
    </div>
  </div>
}

view EntryCard(person: Person) {
  live entry = entry_for(game.journals, person)

  <article class="entry light" class.unmet={@entry.trouble is none} data-entry={person.name}>
    <header>
      <Portrait person={person}/>
      <h3><b>{person.called}</b>", {person.relation}"</h3>
    </header>
    <p class="trouble">{@entry.trouble else "Not met yet"}</p>
    if @entry.gift is some(gift) { <Fact label="Gives" gift={gift}/> }
    if @entry.cure is some(gift) {
      <Fact label="Put right by" gift={gift}/>
      <PlanButton aim={:put_right(person)} name={person.called}/>
    }
  </article>
}

view Fact(label: Str, gift: Gift) {
  <p class="fact"><GiftIcon gift={gift}/><span>"{label}: " <b>{gift.title}</b></span></p>
}
