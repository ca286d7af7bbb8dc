// The page's state, and what the player can do to it.
import router
import storage
import widgets/toasts
import ./evening { Letter }
import ./journal { Journals, Move }
import ./map/chart as charts { Chart, TownNumber }
import ./map/crowd as crowds { Crowd }
import ./people { Gift, Person }
import ./save/walks { are_walks_damaged, read_walks }

// The year in which Euler wrote about the bridges of Königsberg.
const first_town = 1736

const walks_key = "seven-bridges"

live saved = storage.slot(
  walks_key,
  Journals(),
  from_text: read_walks,
  shows_notice: false,
  on.outside_change: warn_of_damage(),
)

pub live journals = @saved.value
pub live is_unsaved = @saved.has_failed

live town = asked_town() else (@journals.latest else first_town)
pub live chart = Chart(@town)
live kept = @journals.open(@town, @chart.layout.start)
pub live evening = @kept.tonight
pub live finished = @kept.finished()
pub live things_said = @journals.things_said()
pub live is_choosing = @evening.stage == :choosing
live walk = @evening.walk
live companion = @evening.companion()
pub live is_on_bridge = @companion is not none
pub live crowd = Crowd { chart: @chart, walk: @walk, companion: @companion }
pub live has_sailed = @evening.stage == :posted

pub var picked: Person? = none
var hovered: Person? = none

// The person whom the map is telling about. They're `considered` if their bridge can be taken now.
pub live noticed = if @hovered is none { @picked } else { @hovered }

pub live considered = if @noticed is some(person) and is_open(person) { @noticed } else { none }

fn is_open(person: Person) -> Bool { @is_choosing and @evening.walk.can_cross(person) }

fn asked_town() -> TownNumber? { TownNumber.of(try (try router.query("town")).to_int()) }

// With its town in the address, a tab can be shared, and stays put while another tab travels.
task arrive {
  restart on router.url

  pick(none)
  if asked_town() is none { router.replace("?town={@town}") }
}

task check_saved_walks { warn_of_damage() }

fn warn_of_damage() {
  if Storage.get(:local, walks_key) is some(text) and are_walks_damaged(text) {
    toasts.show(
      "Some of your saved walks couldn’t be read, so they may be missing from the atlas.",
      kind: :warning,
      duration: 0s,
    )
  }
}

pub fn hover(person: Person?) { @hovered = person }

pub fn pick(person: Person?) {
  @picked = person
  @hovered = none
}

// Every move goes through here. If another tab has moved meanwhile, this one just catches up.
fn play(move: Move) {
  (number, start, shown) = (@town, @chart.layout.start, @evening)
  @saved.change(newest => newest.play(number, start, shown, move))
  pick(none)
}

// The mouse may have the map telling of someone else. Then this press only brings the map back.
pub fn cross(person: Person) {
  if @considered == person { play(:cross(person)) } else { pick(person) }
}

pub fn bring_up(topic: Gift?) { play(:bring_up(topic)) }

pub fn walk_on() { play(:walk_on) }

pub fn stop() { play(:stop) }

pub fn rewrite(letter: Letter) { play(:rewrite(letter)) }

pub fn post() { play(:post) }

pub fn begin_again() { play(:begin_again) }
