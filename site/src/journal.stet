// Everything that's kept between visits: the evenings spent in each town.
import json { Json }
import ./evening { Evening, Letter }
import ./map/chart { TownNumber }
import ./people { Gift, Person }
import ./walk { Walk }

// All that the player can do to a journal.
pub type Move =
  | cross(Person)
  | bring_up(Gift?)
  | walk_on
  | stop
  | rewrite(Letter)
  | post
  | begin_again

pub type Journal { pub readonly past: List<Evening> = [], pub readonly tonight: Evening }
  // The past evenings are finished ones, in the same town as tonight's and from the same home.
  claim every evening in @past {
    evening.stage == :posted and sets_out_like(evening, @tonight.walk)
  }
  // No move rewrites the past, or takes the journal to another town or another home.
  claim every method { (old @past).is_prefix_of(@past) }
  claim every method { sets_out_like(@tonight, old @tonight.walk) }

pub Journal is Json

pub type Journals {
  pub readonly by_town: Map<TownNumber, Journal> = Map(),
  pub readonly latest: TownNumber? = none,
}

pub Journals is Json

fn sets_out_like(evening: Evening, walk: Walk) -> Bool {
  claim result
    == (evening.walk.town.bridges == walk.town.bridges
      and evening.walk.stops.first() == walk.stops.first())

  evening.walk.town == walk.town and evening.walk.stops[0] == walk.stops[0]
}

// Makes a journal of just those evenings that belong in one for this town.
pub fn Journal.from_remains(start: Walk, past: [Evening], tonight: Evening?) -> Journal {
  require start.met.is_empty()
  claim result.past
    == past.filter(evening => evening.stage == :posted and sets_out_like(evening, start))
  claim if tonight is some(evening) and sets_out_like(evening, start) {
    result.tonight == evening
  } else {
    result.tonight.walk == start and result.tonight.stage == :choosing
  }

  kept = past.filter(evening => evening.stage == :posted and sets_out_like(evening, start))
  if tonight is some(evening) and sets_out_like(evening, start) {
    return Journal { past: kept, tonight: evening }
  }

  Journal { past: kept, tonight: Evening(start) }
}

// A walk counts as soon as it's over, even if its letters are still being written.
pub fn Journal.finished(self) -> List<Evening> {
  claim every evening in result {
    evening.is_over() and evening.walk.town == @tonight.walk.town
  }

  claim @past.is_prefix_of(result)
  claim result[@past.size..] == (if @tonight.stage is :writing | :posted { [@tonight] } else { [] })

  if @tonight.is_over() { @past + [@tonight] } else { @past }
}

fn Journal.begin_again(edit self) {
  // Beginning again never loses a walk, or records one twice.
  claim @finished() == old @finished()
  claim if old @tonight.stage == :posted {
    @tonight.stage == :choosing
      and @tonight.walk.met.is_empty()
      and @tonight.walk.town == old @tonight.walk.town
      and @tonight.walk.here() == old @tonight.walk.stops[0]
  } else {
    identical(self, old self)
  }

  if @tonight.stage != :posted { return }
  fresh = Evening(Walk(@tonight.walk.town, @tonight.walk.stops[0]))
  @past.push(replace(edit @tonight, fresh))
}

fn Journal.after(take self, move: Move) -> Journal {
  // No move takes a walk out of the atlas, and only one that ends tonight's walk adds any.
  spec was = (old self).finished()
  spec has_just_ended = result.tonight.is_over() and not (old self).tonight.is_over()
  claim result.finished().size == was.size + (if has_just_ended { 1 } else { 0 })
  claim every i, evening in was {
    result.finished()[i].walk == evening.walk and result.finished()[i].topics == evening.topics
  }

  claim every i, evening in was {
    if evening.stage == :posted { result.finished()[i] == evening }
  }

  // Tonight's crossings stand until the letters are posted and the player asks to begin again.
  spec earlier = (old self).tonight
  spec later = result.tonight
  claim (move == :begin_again and earlier.stage == :posted)
    or earlier.walk.met.is_prefix_of(later.walk.met)

  // A letter that's being written changes only when it's the one that is rewritten.
  claim every draft in earlier.letters {
    if earlier.stage == :writing {
      later.letters.has(draft) or (move is :rewrite(letter) and letter.to == draft.to)
    }
  }

  // A move that's allowed has its effect, and any other has none.
  claim match (move, earlier.stage) {
    (:cross(person), :choosing) if earlier.walk.can_cross(person) =>
      later.walk.met == earlier.walk.met + [person]
    (:bring_up(none), :greeting) =>
      later.stage == :parting and later.topics[later.topics.size - 1] is none
    (:bring_up(some(gift)), :greeting) if earlier.gathered().has(gift) =>
      later.stage == :parting and later.topics[later.topics.size - 1] == gift
    (:walk_on, :parting) => later.stage is :choosing | :writing
    (:stop, :choosing) => later.stage == :writing
    (:rewrite(letter), :writing)
      if not earlier.walk.met.has(letter.to) and earlier.can_write_of(letter.to, letter.subject) =>
        later.letters.has(letter)
    (:post, :writing) => later.stage == :posted
    (:begin_again, :posted) => later.stage == :choosing and later.walk.met.is_empty()
    else => later == earlier
  }

  match move {
    :cross(person) => @tonight.cross(person)
    :bring_up(topic) => @tonight.bring_up(topic)
    :walk_on => @tonight.walk_on()
    :stop => @tonight.stop()
    :rewrite(letter) => @tonight.rewrite(letter)
    :post => @tonight.post()
    :begin_again => @begin_again()
  }

  self
}

pub fn Journals.new(
  take by_town: Map<TownNumber, Journal> = Map(),
  latest: TownNumber? = none,
) -> Journals {
  Journals { by_town, latest }
}

// A journal that was kept on some other layout would put the wrong people on the map, and one from
// another home would start each walk in the wrong place, so those are passed over.
pub fn Journals.open(self, town: TownNumber, start: Walk) -> Journal {
  require start.met.is_empty()
  claim result.tonight.walk.town == start.town and result.tonight.walk.stops[0] == start.here()
  claim if @by_town.get(town) is some(kept)
      and kept.tonight.walk.town == start.town
      and kept.tonight.walk.stops[0] == start.here() {
    result == kept
  } else {
    result.past.is_empty() and result.tonight.walk == start and result.tonight.stage == :choosing
  }

  if @by_town.get(town) is some(journal) and sets_out_like(journal.tonight, start) {
    return journal
  }

  Journal { tonight: Evening(start) }
}

// Nothing else changes what's saved. `shown` is the evening that the player was looking at.
pub fn Journals.play(edit self, town: TownNumber, start: Walk, shown: Evening, move: Move) {
  require start.met.is_empty()

  // The move is kept, and is what the town next opens on. But if another tab has got there first,
  // the player chose it without knowing what it would cost, and it changes nothing.
  spec was = (old self).open(town, start)
  claim if was.tonight == shown {
    @open(town, start) == was.after(move) and @latest == town
  } else {
    identical(self, old self)
  }

  // A move in one town leaves every other town's journal alone.
  claim every other: TownNumber {
    other == town or @by_town.get(other) == (old @by_town).get(other)
  }

  journal = @open(town, start)
  if journal.tonight != shown { return }
  @by_town[town] = journal.after(move)
  @latest = town
}

// Everything that was brought up on a finished walk in any town, and with whom.
pub fn Journals.things_said(self) -> Set<(Person, Gift)> {
  var said = Set<(Person, Gift)>()
  for _, journal in @by_town {
    for evening in journal.finished() {
      for i, topic in evening.topics {
        if topic is some(gift) { said.add((evening.walk.met[i], gift)) }
      }
    }
  }

  said
}
