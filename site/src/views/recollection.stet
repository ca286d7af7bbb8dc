// A plate of the atlas, opened: each walk that came to this ending, and the letters that it left.
import icons { Icon }
import widgets/dialog
import ../atlas { Plate }
import ../evening { Evening }
import ../game
import ../script
import ../wording { ending_title, tally }
import ./letters { KeptLetter }
import ./parts { Prose }
import ./portrait { Portrait }
import ./sketch { Sketch }

pub view Recollection(plate: Plate, on.close) {
  var shown = plate.evenings.size - 1
  live title = ending_title(plate.ending)

  <dialog.Dialog class="recollection light" aria-label={@title} on.close={on.close()}>
    <header>
      <div>
        <p class="eyebrow">
          "{game.chart.name} · {game.chart.district_name(plate.ending.district)}"
        </p>
        <h2>{@title}</h2>
      </div>
      <button class="ghost icon" aria-label="Close" on.click={on.close()}>
        <Icon name={icons.x}/>
      </button>
    </header>
    if plate.evenings.size > 1 {
      <div class="walks" role="group" aria-label="Walks that ended this way">
        for i in 0..plate.evenings.size {
          <button class="plain pill" aria-pressed={i == @shown} on.click={@shown = i}>
            "Walk {i + 1}"
          </button>
        }
      </div>
    }
    if plate.evenings.get(@shown) is some(evening) {
      <div class="spread">
        <figure>
          <Sketch ending={plate.ending} walk={evening.walk}/>
          <figcaption class="aside">{tally(evening)}</figcaption>
        </figure>
        <Goodbyes evening={evening} key={@shown}/>
      </div>
      for letter in evening.letters key letter.to { <KeptLetter letter={letter}/> }
    }
  </dialog.Dialog>
}

view Goodbyes(evening: Evening) {
  <ol class="goodbyes">
    for i, person in evening.walk.met key person {
      reply = script.reply(evening, i)
      <li>
        <details name="goodbye">
          <summary>
            <Portrait person={person}/>
            <span class="option-text">
              <b class.mended={evening.has_put_right(person)}>{person.called}</b>
              <small>{reply.draws_on?.title else "You stayed a while"}</small>
            </span>
          </summary>
          <div class="prose"><Prose text={reply.text}/></div>
        </details>
      </li>
    }
  </ol>
}
