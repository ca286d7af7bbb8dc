// advice.tests also holds is_possible, with the advice, against playing every evening out.
import ./helpers { after_meeting_osip }

test "a topic is open until it's chosen, and a letter until it's posted" {
  plan = Plan { people: [:tomas] }
  var greeting = after_meeting_osip(), writing = after_meeting_osip()
  greeting.cross(:tomas)
  expect plan.is_possible(greeting)
  greeting.bring_up(none)
  expect not plan.is_possible(greeting)
  writing.stop()
  expect plan.is_possible(writing)
  writing.post()
  expect not plan.is_possible(writing)
}
