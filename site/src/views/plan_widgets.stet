// Choosing the parts of a plan, and showing it beside the walk.
import icons { Icon }
import ../advice { calls_for }
import ../game
import ../people { Gift, Person }
import ../plan { Aim }
import ../plan_state
import ../wording { ending_title, names_of }

// It goes in a card that's positioned, and marks that card's corner once it's chosen.
pub view PlanButton(aim: Aim, name: Str) {
  live is_chosen = plan_state.plan.has(aim)
  live verb = if @is_chosen { "Remove from plan" } else { "Add to plan" }

  if @is_chosen {
    <span class="chosen"><Icon name={icons.flag}/>"In your plan"</span>
  }
  <button
    class="plain replan"
    aria-label="{@verb}: {name}"
    on.click={plan_state.replan(aim, not @is_chosen)}
  >
    {@verb}
  </button>
}

pub view BestPlanButton() {
  <div class="best">
    <button class="plain" on.click={plan_state.plan_the_best()}>"Plan the best evening"</button>
    if not plan_state.knows_every_cure {
      <small>"Among those whose cures are in your notebook"</small>
    }
  </div>
}

// Marks the topic or the letter that would give them this, if the plan calls for it.
pub view PlanMark(person: Person, gift: Gift) {
  if calls_for(plan_state.plan, game.evening, person, gift) {
    <small class="planned"><Icon name={icons.flag}/>"in your plan"</small>
  }
}

pub view PlanSummary() {
  if plan_state.prospect is some(prospect) {
    <section class="plan {prospect.name}" aria-label="Your plan">
      <p class="prospect" role="status">
        <Icon name={if prospect is :possible | :done { icons.flag } else { icons.flag_off }}/>
        {prospect.words}
      </p>
      <ul>
        if plan_state.plan.ending is some(ending) { <li>"Ending: {ending_title(ending)}"</li> }
        if not plan_state.plan.people.is_empty() {
          <li>"Put right: {names_of(plan_state.plan.people)}"</li>
        }
      </ul>
    </section>
  }
}
