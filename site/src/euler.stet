// Euler's argument that no walk crosses all seven bridges. Nothing here runs.
import ./people { Person }
import ./town { District, bridges_at, most_districts }
import ./walk { Walk }

// However a walk goes, and wherever it starts, somebody is missed.
pub proof fn somebody_is_missed(walk: Walk) {
  claim any person: Person { not walk.met.has(person) }

  if every person: Person { walk.met.has(person) } {
    prove every district in 0..most_districts {
      if bridges_at(walk.town.bridges, district) % 2 == 1 {
        district == walk.stops[0] or district == walk.here()
      }
    } by {
      all_are_used(walk, district)
      only_the_ends_are_odd(walk, district, walk.met.size)
    }
  }
}

// How many of a district's bridges are among the first `count` that were crossed.
spec fn used_at(walk: Walk, district: District, count: Size) -> Int {
  require count <= walk.met.size

  Person.all.count(person => {
    walk.met[..count].has(person) and walk.town.bridge(person).touches(district)
  })
}

// A walk that met everyone would have used every bridge of every district.
proof fn all_are_used(walk: Walk, district: District) {
  require every person: Person { walk.met.has(person) }
  claim used_at(walk, district, walk.met.size) == bridges_at(walk.town.bridges, district)

  prove walk.town.bridges == Person.all.map(person => walk.town.bridge(person))
}

// Passing through a district uses two of its bridges, so only a walk's ends can use an odd number.
proof fn only_the_ends_are_odd(walk: Walk, district: District, count: Size) {
  require count <= walk.met.size
  claim (used_at(walk, district, count) % 2 == 1)
    == ((district == walk.stops[0]) != (district == walk.stops[count]))

  if count > 0 {
    only_the_ends_are_odd(walk, district, count - 1)
    latest = walk.met[count - 1]
    prove not walk.met[..count - 1].has(latest)
    prove every person: Person {
      walk.met[..count].has(person) == (walk.met[..count - 1].has(person) or person == latest)
    }

    prove used_at(walk, district, count)
      == used_at(walk, district, count - 1)
        + (if walk.town.bridge(latest).touches(district) { 1 } else { 0 })

    // The latest bridge counts here just if the crossing came into the district or left it.
    prove walk.town.bridge(latest).touches(district)
      == ((district == walk.stops[count - 1]) != (district == walk.stops[count]))
  }
}
