// A town as Euler saw it: some pieces of land, and the bridges between them.
import json { Json }
import ./people { Person }

pub const most_districts = 5

pub type District = Int where 0 <= it < most_districts

pub data Bridge { one_end: District, other_end: District } where one_end != other_end
pub Bridge is Json

pub fn Bridge.touches(self, district: District) -> Bool {
  @one_end == district or @other_end == district
}

pub fn Bridge.far_end(self, from: District) -> District {
  if from == @one_end { @other_end } else { @one_end }
}

// There is one bridge for each person, in the order of Person.all, so a person names a bridge.
pub type Town { pub readonly bridges: List<Bridge> }
  claim @bridges.size == 7
  // A walk has only two ends, so this is what makes it impossible to cross every bridge.
  claim odd_districts(@bridges) > 2

pub Town is Json

// Returns none unless there are seven bridges, laid out so that nobody could cross them all.
pub fn Town.of(bridges: [Bridge]) -> Town? {
  claim (result is not none) == (bridges.size == 7 and odd_districts(bridges) > 2)
  claim if result is some(town) { town.bridges == bridges }

  if bridges.size != 7 or odd_districts(bridges) <= 2 { return none }
  Town { bridges }
}

pub fn Town.bridge(self, person: Person) -> Bridge {
  claim every i, waiting in Person.all {
    if waiting == person { result == @bridges[i] }
  }

  @bridges[Int(person)]
}

pub fn bridges_at(bridges: [Bridge], district: District) -> Int {
  bridges.count(bridge => bridge.touches(district))
}

pub fn odd_districts(bridges: [Bridge]) -> Int {
  var odd = 0
  for district in 0..most_districts {
    if bridges_at(bridges, district) % 2 == 1 { odd += 1 }
  }

  odd
}
