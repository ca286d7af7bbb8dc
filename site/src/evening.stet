// One evening: the walk, what was said on each bridge, and the letters afterward.
import json { Json }
import ./people { Gift, Person }
import ./walk { Walk, goes_on }

// A crossing goes from `choosing` through `greeting` and `parting`, and then round again.
pub type Stage = choosing | greeting | parting | writing | posted

// `tidings` passes on the thing that the reader needs, so it has to have been gathered.
pub type Subject = apology | memory | tidings

pub data Letter { to: Person, subject: Subject = :apology, postscript: Text = "" }

// topics[i] is what was brought up with walk.met[i], or none if nothing was.
pub type Evening {
  pub readonly walk: Walk,
  pub readonly stage: Stage = :choosing,
  pub readonly topics: List<Gift?> = [],
  pub readonly letters: List<Letter> = [],
}
  claim @topics.size == @walk.met.size
  claim if @stage is :greeting | :parting { @walk.met.size > 0 }
  // A goodbye only brings up what an earlier goodbye gave.
  // allow(slow-guard): There are no more topics than people.
  claim every i, topic in @topics {
    if topic is some(gift) { was_given(gift, @walk.met[..i]) }
  }
  // When the walk is over there is a letter to each person who was missed, and to nobody else.
  claim if @stage is :writing | :posted {
    @letters.map(letter => letter.to) == @walk.missed()
  } else {
    @letters.is_empty()
  }
  // allow(slow-guard): There are no more letters than people.
  claim every letter in @letters {
    if letter.subject == :tidings { was_given(letter.to.needs(), @walk.met) }
  }
  // No move takes a crossing back, so a bridge stays used for the rest of the evening.
  claim every method {
    @walk.town == old @walk.town and (old @walk.met).is_prefix_of(@walk.met)
  }
  claim every method { @walk.stops[0] == old @walk.stops[0] }
  // Once the walk is over only the letters can change, and once they're posted nothing can.
  claim every method {
    if old @stage == :writing {
      @stage is :writing | :posted and @walk == old @walk and @topics == old @topics
    }
  }
  claim every method {
    if old @stage == :posted { identical(self, old self) }
  }

pub Stage is Json
pub Subject is Json
pub Letter is Json
pub Evening is Json

pub fn was_given(gift: Gift, givers: [Person]) -> Bool {
  claim result == any person: Person { givers.has(person) and person.gives() == gift }

  givers.any(person => person.gives() == gift)
}

pub fn Evening.new(walk: Walk) -> Evening {
  require walk.met.is_empty()
  claim result.walk == walk and result.stage == :choosing

  Evening { walk }
}

pub fn Evening.is_over(self) -> Bool {
  claim result == (@stage is not :choosing | :greeting | :parting)

  @stage is :writing | :posted
}

// The person on whose bridge the player is standing.
pub fn Evening.companion(self) -> Person? {
  if @stage is :greeting | :parting { @walk.met.last() } else { none }
}

// What the player carries, in the order it was given. A gift changes hands at the parting.
pub fn Evening.gathered(self) -> List<Gift> {
  claim every gift in result { was_given(gift, @walk.met) }
  claim if @stage == :greeting {
    every gift: Gift {
      result.has(gift) == was_given(gift, @walk.met[..@walk.met.size - 1])
    }
  } else {
    every gift: Gift { result.has(gift) == was_given(gift, @walk.met) }
  }

  finished = if @stage == :greeting { @walk.met.size - 1 } else { @walk.met.size }
  @walk.met[..finished].map(person => person.gives())
}

// Like each move below, this does nothing unless the rules allow it now. So a second click can't
// break one.
pub fn Evening.cross(edit self, person: Person) {
  claim if old @stage == :choosing and (old @walk).can_cross(person) {
    @walk.met == old @walk.met + [person]
      and @stage == :greeting
      and @topics == old @topics + [none]
  } else {
    identical(self, old self)
  }

  if @stage != :choosing { return }
  @walk = @walk.across(person) else return
  @topics.push(none)
  @stage = :greeting
}

// There is time to bring up one thing on each bridge, or none.
pub fn Evening.bring_up(edit self, topic: Gift?) {
  // Whatever the player carries can be brought up, with whoever comes later, and they can always
  // stay silent. What was said on earlier bridges stays as it was.
  spec is_at_hand = if topic is some(gift) { (old self).gathered().has(gift) }
  claim if old @stage == :greeting and is_at_hand {
    @stage == :parting and @topics == (old @topics)[..@walk.met.size - 1] + [topic]
  } else {
    identical(self, old self)
  }

  claim @walk == old @walk

  if @stage != :greeting { return }
  latest = @walk.met.size - 1
  if topic is some(gift) and not was_given(gift, @walk.met[..latest]) { return }
  @topics[latest] = topic
  @stage = :parting
}

// Steps off the bridge. The walk is over if there's no other to take.
pub fn Evening.walk_on(edit self) {
  claim if old @stage == :parting {
    @stage == (if @walk.choices().is_empty() { :writing } else { :choosing })
      and (every letter in @letters { letter == Letter { to: letter.to } })
  } else {
    identical(self, old self)
  }

  claim @walk == old @walk and @topics == old @topics

  if @stage != :parting { return }
  @stage = :choosing
  if @walk.choices().is_empty() { @stop() }
}

pub fn Evening.stop(edit self) {
  claim if old @stage == :choosing {
    @stage == :writing and (every letter in @letters { letter == Letter { to: letter.to } })
  } else {
    identical(self, old self)
  }

  claim @walk == old @walk and @topics == old @topics

  if @stage != :choosing { return }
  @letters = @walk.missed().map(to => Letter { to })
  @stage = :writing
}

pub fn Evening.can_write_of(self, to: Person, subject: Subject) -> Bool {
  claim result
    == (subject is :apology | :memory or @walk.met.any(giver => giver.gives() == to.needs()))

  subject != :tidings or was_given(to.needs(), @walk.met)
}

// Replaces the letter to the same person.
pub fn Evening.rewrite(edit self, letter: Letter) {
  claim if old @stage == :writing
      and not @walk.met.has(letter.to)
      and (old self).can_write_of(letter.to, letter.subject) {
    @stage == :writing and @letters.has(letter)
  } else {
    identical(self, old self)
  }

  // Writing to one person never touches what's been written to another.
  claim every draft in old @letters { draft.to == letter.to or @letters.has(draft) }

  if @stage != :writing or not @can_write_of(letter.to, letter.subject) { return }
  at = @letters.find_where(draft => draft.to == letter.to) else return
  @letters[at] = letter
}

pub fn Evening.post(edit self) {
  // The letters go just as they were written.
  claim @stage == (if old @stage == :writing { :posted } else { old @stage })
  claim @walk == old @walk and @topics == old @topics and @letters == old @letters

  if @stage == :writing { @stage = :posted }
}

// Whether the thing that they needed has reached them, on their bridge or by post.
pub fn Evening.has_put_right(self, person: Person) -> Bool {
  spec was_told = any i, met in @walk.met { met == person and @topics[i] == person.needs() }
  spec was_written_to = any letter in @letters {
    letter.to == person and letter.subject == :tidings
  }

  claim result == (was_told or (@stage == :posted and was_written_to))
  claim if result { was_given(person.needs(), @walk.met) }

  if @walk.met.find(person) is some(i) { return @topics[i] == person.needs() }
  @stage == :posted and @letters.any(letter => letter.to == person and letter.subject == :tidings)
}

pub fn Evening.put_right(self) -> List<Person> {
  claim every person: Person { result.has(person) == @has_put_right(person) }
  claim result.size == Person.all.count(person => @has_put_right(person))

  Person.all.filter(person => @has_put_right(person))
}

// What has been said, and so can't change. During a greeting, its topic is still open.
fn Evening.spoken(self) -> [Gift?] {
  @topics[..if @stage == :greeting { @topics.size - 1 } else { @topics.size }]
}

// Whether `later` is a way for this evening to turn out, once its letters have been posted.
pub spec fn leads_to(evening: Evening, later: Evening) -> Bool {
  later.stage == :posted and match evening.stage {
    :choosing | :parting =>
      goes_on(evening.walk, later.walk) and evening.topics.is_prefix_of(later.topics)
    :greeting => goes_on(evening.walk, later.walk)
      and evening.topics[..evening.topics.size - 1].is_prefix_of(later.topics)
    :writing => later.walk == evening.walk and later.topics == evening.topics
    :posted => later == evening
  }
}

// How the evening turns out if it goes by this route, and from now on everyone is given what they
// need if it's at hand.
pub fn Evening.at_best(self, route: Walk) -> Evening {
  proved require goes_on(@walk, route) and (not @is_over() or route == @walk)
  claim leads_to(self, result) and result.walk == route

  // Other words would put nobody else right, and nor would stopping short of the route's end.
  claim every later: Evening, person: Person {
    if leads_to(self, later) and goes_on(later.walk, route) and later.has_put_right(person) {
      result.has_put_right(person)
    }
  }

  if @stage == :posted { return self }
  spoken = @spoken()
  topics: List<Gift?> = List.filled_by(route.met.size, i => {
    need = route.met[i].needs()
    if i < spoken.size { spoken[i] } else if was_given(need, route.met[..i]) { need } else { none }
  })

  letters = route.missed().map(to => {
    Letter { to, subject: if was_given(to.needs(), route.met) { :tidings } else { :apology } }
  })

  Evening { walk: route, stage: :posted, topics, letters }
}

// The harm that the letters must never do: somebody hears nothing, or is written to as if missed.
pub proof fn everyone_hears_once(evening: Evening, person: Person) {
  require evening.is_over()
  claim evening.letters.count(letter => letter.to == person)
    == (if evening.walk.met.has(person) { 0 } else { 1 })

  prove evening.letters.count(letter => letter.to == person)
    == evening.letters.map(letter => letter.to).count(to => to == person)
}
