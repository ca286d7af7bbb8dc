import ./endings { ending_of, endings_from }
import ./evening { Letter }
import ./helpers { after_meeting_osip }
import ./map/chart { Chart }

fn ways_that_keep(plan: Plan, evening: Evening) -> List<Person> {
  Person.all.filter(next => is_kept_by_crossing(plan, evening, next))
}

test "a way can leave each part possible alone, and still give up the whole" {
  evening = after_meeting_osip()
  expect ways_that_keep(Plan { people: [:pia, :kasimir] }, evening) == [:adler]
  expect is_kept_by_crossing(Plan { people: [each(Person.pia, Person.kasimir)] }, evening, :tomas)
}

test "a walk that's cut short is no ending, even if it's planned as one" {
  evening = after_meeting_osip()
  plan = Plan { ending: ending_of(evening.walk) }
  expect not plan.is_possible(evening) and not is_kept_by_stopping(plan, evening)
}

// The model plays real moves. It tries stopping early, and both the right words and silence.
fn next_states(evening: Evening) -> List<Evening> {
  var states = List<Evening>()
  for person in Person.all {
    var crossed = copy evening, spoke = copy evening, wrote = copy evening
    crossed.cross(person)
    if evening.companion() == person { spoke.bring_up(person.needs()) }
    wrote.rewrite(Letter { to: person, subject: :tidings })
    states.append([crossed, spoke, wrote])
  }

  var silent = copy evening, walked = copy evening, stopped = copy evening, posted = copy evening
  silent.bring_up(none)
  walked.walk_on()
  stopped.stop()
  posted.post()
  (states + [silent, walked, stopped, posted]).filter(state => state != evening)
}

// Checks every state that can follow this one, and returns whether any play does the plan.
fn check_all_play(plan: Plan, evening: Evening) -> Bool {
  var can_do = evening.stage == :posted
    and plan.people.all(person => evening.put_right().has(person))
    and (plan.ending is none or plan.ending?.missed == evening.letters.map(letter => letter.to))
  for state in next_states(evening) {
    does = check_all_play(plan, state)
    can_do = can_do or does
    if evening.stage != :choosing { continue }
    if state.companion() is some(next) {
      expect is_kept_by_crossing(plan, evening, next) == does
    } else {
      expect is_kept_by_stopping(plan, evening) == does
    }
  }

  expect plan.is_possible(evening) == can_do
  can_do
}

test "at every turn of every evening, the answers agree with playing it out" {
  set_time_limit(120s)
  start = Chart(each(1736, 2, 91)).layout.start
  people: List<Person> = each([], [:tomas], [:pia, :kasimir], [:mam, :adler, :runa])
  endings = endings_from(start)
  for ending in [none, some(endings[0]), some(endings[3])] {
    _ = check_all_play(Plan { ending, people }, Evening(start))
  }
}
