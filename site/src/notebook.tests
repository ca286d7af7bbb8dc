import ./evening { Letter }
import ./helpers { north, play_all, walk_from }
import ./journal { Move }
import ./map/chart { Chart }

const blank = Entry { trouble: none, gift: none, cure: none }

test "a trouble is learned on reaching the bridge, and a gift at the parting" {
  var journals = Journals()
  expect entry_for(journals, :mam) == blank
  play_all(edit journals, 1, walk_from(north, []), [:cross(:mam)])
  expect entry_for(journals, :mam) == Entry { ..blank, trouble: script.trouble(:mam) }
  play_all(edit journals, 1, walk_from(north, []), [:bring_up(none)])
  expect entry_for(journals, :mam).gift == :cake and entry_for(journals, :osip) == blank
}

test "a letter teaches a cure only once it's posted, and tells nothing else of its reader" {
  var journals = Journals()
  letter = Letter { to: :osip, subject: :tidings }
  moves: List<Move> = [:cross(:mam), :bring_up(none), :walk_on, :stop, :rewrite(letter)]
  play_all(edit journals, 1, walk_from(north, []), moves)
  expect entry_for(journals, :osip) == blank
  play_all(edit journals, 1, walk_from(north, []), [:post])
  expect entry_for(journals, :osip) == Entry { ..blank, cure: :cake }
}

// Notes each thing down as it happens, where the notebook looks back over the save.
test "the notebook agrees with notes taken while playing in two towns" (
  turns: [(Bool, u8, Bool); 60],
) {
  var journals = Journals(), notes = List.filled(7, blank)
  starts = [Chart(1).layout.start, Chart(2).layout.start]
  for (is_away, choice, is_kind) in turns {
    town = if is_away { 2 } else { 1 }
    start = starts[town - 1]
    evening = journals.open(town, start).tonight
    var moves = List<Move>()
    match (evening.stage, evening.companion()) {
      (:greeting, some(person)) => {
        is_cured = is_kind and evening.gathered().has(person.needs())
        moves = [:bring_up(if is_cured { some(person.needs()) } else { none })]
        notes[Int(person)].gift = person.gives()
        if is_cured { notes[Int(person)].cure = person.needs() }
      }
      (:choosing, _) => {
        ways = evening.walk.choices()
        person = ways[Int(choice) % ways.size]
        moves = [:cross(person)]
        notes[Int(person)].trouble = script.trouble(person)
      }
      (:writing, _) => {
        for to in evening.walk.missed() {
          if not is_kind or not evening.gathered().has(to.needs()) { continue }
          moves.push(:rewrite(Letter { to, subject: :tidings }))
          notes[Int(to)].cure = to.needs()
        }

        moves.push(:post)
      }
      else => moves = [:walk_on, :begin_again]
    }

    play_all(edit journals, town, start, moves)
    expect Person.all.map(person => entry_for(journals, person)) == notes
  }
}
