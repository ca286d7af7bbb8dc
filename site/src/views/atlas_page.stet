// The atlas of endings.
import ../atlas { Plate, found, is_cut_short, most_put_right, most_to_put_right, plates }
import ../endings { ending_of }
import ../evening { Evening }
import ../game
import ../wording { ending_title }
import ./plan_widgets { BestPlanButton, PlanButton }
import ./portrait { Portrait }
import ./recollection { Recollection }
import ./sketch { Sketch }

pub view AtlasPage() {
  live start = game.chart.layout.start
  live all = plates(@start, game.finished)
  live cut_short = game.finished.filter(is_cut_short)
  live best = most_put_right(game.finished)

  <div class="album">
    <header>
      <hgroup>
        <h2>"An atlas of endings"</h2>
        <p>
          "Walk until the bridges run out, and an evening in {game.chart.name} can end in {@all.size} ways. "
          "Red bridges are the ones left uncrossed, and the large dot is where you stop."
        </p>
      </hgroup>
      <div class="progress">
        <dl class="figures">
          <div><dt>"Endings found"</dt><dd>"{found(@all)} of {@all.size}"</dd></div>
          <div><dt>"Walks taken"</dt><dd>"{game.finished.size}"</dd></div>
          <div><dt>"Most put right"</dt><dd>"{@best} of {most_to_put_right(@start)}"</dd></div>
        </dl>
        <BestPlanButton/>
      </div>
    </header>
    <div class="plates endings">
      for i, plate in @all key i {
        <div class="leaf">
          <PlateCard plate={plate}/>
          <PlanButton aim={:reach(plate.ending)} name={ending_title(plate.ending)}/>
        </div>
      }
    </div>
    if not @cut_short.is_empty() {
      <h3>"Walks cut short"</h3>
      <div class="plates cut-short">
        for i, evening in @cut_short key i {
          <PlateCard plate={Plate { ending: ending_of(evening.walk), evenings: [evening] }}/>
        }
      </div>
    }
  </div>
}

view PlateCard(plate: Plate) {
  var is_open = false

  if plate.evenings.is_empty() {
    <div class="plate unfound"><Face plate={plate}/></div>
  } else {
    <button class="plain plate found" on.click={@is_open = true}><Face plate={plate}/></button>
    if @is_open {
      <Recollection plate={plate} on.close={@is_open = false}/>
    }
  }
}

view Face(plate: Plate) {
  live walks = plate.evenings.size

  <Sketch ending={plate.ending} walk={plate.evenings.last()?.walk}/>
  <span class="faces">
    for person in plate.ending.missed { <Portrait person={person}/> }
  </span>
  <b>{ending_title(plate.ending)}</b>
  <small>
    "{game.chart.district_name(plate.ending.district)} · "
    if @walks == 0 { "not yet walked" } else { {@walks.with_noun("walk", "walks")} }
  </small>
}
