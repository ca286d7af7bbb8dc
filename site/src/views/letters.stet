// The letters to those who were missed.
import ../evening { Letter, Subject }
import ../game
import ../people { Person }
import ../script
import ../wording { hour_after, names_of }
import ./parts { Prose }
import ./plan_widgets { PlanMark }
import ./portrait { Portrait }

fn label_of(to: Person, subject: Subject) -> Text {
  match subject {
    :apology => "Apologize"
    :memory => "Remember"
    :tidings => "Pass on: {to.needs().title}"
  }
}

pub view WritingDesk() {
  live walk = game.evening.walk
  live letters = game.evening.letters

  <article class="scene">
    <p class="eyebrow">"{hour_after(@walk.met.size)} · {game.chart.district_name(@walk.here())}"</p>
    <h2 tabindex="-1" autofocus>
      if @walk.choices().is_empty() { "There are no more bridges" } else { "You go no further" }
    </h2>
    <p>
      "You sit down under a lamp, with your suitcase for a desk, and write to {names_of(@walk.missed())}."
    </p>
    for letter in @letters key letter.to { <Draft letter={letter}/> }
    <footer class="actions">
      <button class="primary" on.click={game.post()}>
        match @letters.size {
          1 => "Post the letter"
          2 => "Post both letters"
          else => "Post all {@letters.size} letters"
        }
      </button>
    </footer>
  </article>
}

view Draft(letter: Letter) {
  <section class="letter" aria-label="Letter to {letter.to.called}">
    <Body letter={letter}>
      <div class="subjects" role="group" aria-label="What to tell {letter.to.called}">
        for subject in Subject.all if game.evening.can_write_of(letter.to, subject) {
          <button
            class="plain pill subject"
            aria-pressed={subject == letter.subject}
            on.click={game.rewrite(Letter { ..letter, subject })}
          >
            {label_of(letter.to, subject)}
            if subject == :tidings { <PlanMark person={letter.to} gift={letter.to.needs()}/> }
          </button>
        }
      </div>
    </Body>
    <textarea
      aria-label="Postscript to {letter.to.called}"
      placeholder="P.S. Add something in your own words…"
      rows="1"
      value={letter.postscript}
      on.input={game.rewrite(Letter { ..letter, postscript: value })}
    ></textarea>
  </section>
}

pub view KeptLetter(letter: Letter) {
  <section class="letter" aria-label="Letter to {letter.to.called}">
    <Body letter={letter}></Body>
    if not letter.postscript.is_blank() {
      <p class="handwriting postscript">"P.S. {letter.postscript.trim()}"</p>
    }
  </section>
}

view Body(letter: Letter, children: view()) {
  <header>
    <div>
      <p class="address">"To {letter.to.called}, on {game.chart.bridge_name(letter.to)}"</p>
      children()
    </div>
    <span class="stamp"><Portrait person={letter.to}/></span>
  </header>
  <div class="prose handwriting">
    <p>{script.salutation(letter.to)}</p>
    <Prose text={script.letter_body(letter)}/>
    <p class="signature">{script.signature(letter.to)}</p>
  </div>
}
