// A toll is the "loses" badge, as the player and README.md know it. It hangs below a lit pin.
import ../foresight { lost_by_crossing }
import ../game
import ../people { Person }
import ../wording { names_of }
import ./portrait { Portrait }

// The faces of those who would be lost by crossing this bridge, if there's room for them.
pub view Toll(person: Person) {
  live lost = lost_by_crossing(game.evening.walk, person)

  if game.crowd.toll_shows_from(person) is some(scale) {
    <span
      class="toll from-{scale.name}"
      class.behind={game.picked is some(picked) and picked != person}
      role="img"
      aria-label="Crossing to {person.called} loses {names_of(@lost)}"
    >
      "loses"
      for other in @lost { <Portrait person={other}/> }
    </span>
  }
}
