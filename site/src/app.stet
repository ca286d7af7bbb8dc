import widgets/dialog
import widgets/tabs
import widgets/toasts
import ./game
import ./plan_state
import ./views/atlas_page { AtlasPage }
import ./views/crossroads { Crossroads }
import ./views/epilogue { Epilogue }
import ./views/goodbye { Goodbye, Pockets }
import ./views/letters { WritingDesk }
import ./views/notebook_page { NotebookPage }
import ./views/plan_widgets { PlanSummary }
import ./views/town_map { TownMap }
import ./views/towns_page { TownsPage }

// Nothing is saved but a move or a change of plan, so what's proved of those holds on every screen.
claim never uses Storage.set except [game.play, plan_state.replan, plan_state.plan_the_best]

table Screen | label: Str {
  walk       | "Walk"
  atlas      | "Atlas"
  notebook   | "Notebook"
  towns      | "Towns"
}

var screen = Screen.walk

view Page() {
  <div class="game dark" on.keydown.escape={game.pick(none)}>
    <header class="masthead">
      <Title/>
      <tabs.Tabs
        id="screens"
        aria-label="Screens"
        items={Screen.all}
        selected={@screen}
        on.select={show(value)}
      >
        view label(tab) { {tab.label} }
      </tabs.Tabs>
    </header>
    <main>
      <tabs.Panel id="screens" key={game.chart.number}>
        match @screen {
          :walk => <EveningPage/>
          :atlas => <AtlasPage/>
          :notebook => <NotebookPage/>
          :towns => <TownsPage on.travel={show(:walk)}/>
        }
      </tabs.Panel>
    </main>
    <dialog.ConfirmDialog/>
    <toasts.ToastList/>
  </div>
}

// While anything is unsaved, a warning stands in the title's place, where it covers nothing and
// takes no room from the ways. Stet's own notice wouldn't do, since once it's dismissed it stays
// away.
view Title() {
  live unsaved: Str? = match (game.is_unsaved, plan_state.is_unsaved) {
    (true, true) => "moves and plan"
    (true, false) => "moves"
    (false, true) => "plan"
    (false, false) => none
  }

  <h1 class.sr-only={@unsaved is not none}>"Seven Bridges, " <i>"Last Evening"</i></h1>
  if @unsaved is some(what) {
    <p class="unsaved" role="alert">
      <b>"Not saved: your latest {what}."</b>
      <span class="wide-only">" Storage is full or blocked, or another tab has saved since."</span>
    </p>
  }
}

fn show(chosen: Screen) {
  @screen = chosen
  game.pick(none)
}

view EveningPage() {
  <div class="evening">
    <TownMap/>
    <div class="paper light">
      if game.evening.companion() is some(person) {
        <Goodbye person={person} key={game.evening.stage}/>
      } else if game.is_choosing {
        <Crossroads/>
      } else if game.evening.stage == :writing {
        <WritingDesk/>
      } else {
        <Epilogue on.atlas={show(:atlas)}/>
      }
      <PlanSummary/>
      if not game.evening.is_over() { <Pockets/> }
    </div>
  </div>
}
