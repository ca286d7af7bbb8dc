// The page's state for this town's plan, and what the player can do to it. The save of the walks is
// private to game.stet, and so is out of this file's reach.
import storage
import widgets/toasts
import ./advice { prospect_of }
import ./game
import ./notebook { curable }
import ./people { Person }
import ./plan { Aim }
import ./save/plans { read_plans }
import ./town_plans { Plans, Setting }
import ./wording { names_of }

live saved =
  storage.slot("seven-bridges-plans", Plans {}, from_text: read_plans, shows_notice: false)

live setting = Setting {
  town: game.chart.number,
  start: game.chart.layout.start,
  curable: curable(game.journals),
}

pub live plan = @saved.value.open(@setting)
pub live is_unsaved = @saved.has_failed
pub live prospect = prospect_of(@plan, game.evening)
pub live knows_every_cure = @setting.curable == Person.all

// The change is made to the newest plan, which another tab may have added to.
pub fn replan(aim: Aim, is_wanted: Bool) {
  claim never uses game.play

  here = @setting
  if not is_wanted {
    @saved.change(newest => newest.remove(here, aim))
  } else if not @saved.change(newest => newest.add(here, aim)) {
    toasts.show("No evening in this town can do all of that", kind: :warning)
  }
}

pub fn plan_the_best() {
  claim never uses game.play

  here = @setting
  best = @saved.change(newest => newest.choose_best(here))
  if best.people.is_empty() {
    toasts.show("Planned: nobody, as your notebook has no cure that fits", kind: :warning)
  } else {
    toasts.show("Planned: {names_of(best.people)}", kind: :success)
  }
}
