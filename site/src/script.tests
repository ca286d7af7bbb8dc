import ./evening { Subject }
import ./helpers { evening_from, north, secrets_in, troubles_in }

test "everyone has one reply to silence, and one to each gift but their own" {
  person = each(Person.all)
  topics = part_of(person).replies.map(passage => passage.draws_on)
  others: List<Gift?> = Gift.all.filter(gift => gift != person.gives()).map(gift => some(gift))
  expect topics == [none] + others
}

test "a reply speaks of the gift that it's marked with, and of no other" {
  for passage in part_of(each(Person.all)).replies {
    expected: List<Gift> = if passage.draws_on is some(gift) { [gift] } else { [] }
    expect secrets_in(passage.text) == expected
  }
}

test "a greeting gives nothing away, and a parting only the speaker's own gift" {
  person = each(Person.all)
  expect secrets_in(greeting(person)) == []
  expect secrets_in(parting(person)) == [person.gives()]
}

test "only tidings, and what comes of them, speak of the gift that a person needs" {
  person = each(Person.all)
  written = part_of(person)
  expect secrets_in(written.apology + written.memory + written.left_undone) == []
  expect secrets_in(written.tidings) == [person.needs()]
  expect secrets_in(written.put_right) == [person.needs()]
}

test "a letter speaks of a gift only when it passes that gift on" {
  (to, subject) = (each(Person.all), each(Subject.all))
  expected: List<Gift> = if subject == :tidings { [to.needs()] } else { [] }
  expect secrets_in(letter_body(Letter { to, subject })) == expected
}

// Anyone may have been missed, except whoever gave the gift that the letter passes on.
test "a letter knows no trouble of its reader's, or of anyone else who may have been missed" {
  (to, subject) = (each(Person.all), each(Subject.all))
  whole = [salutation(to), letter_body(Letter { to, subject }), signature(to)].join("\n")
  unheard = troubles_in(whole).filter(person => subject != :tidings or person.gives() != to.needs())
  expect unheard == []
}

test "each person's trouble is recognized as their greeting tells it" {
  person = each(Person.all)
  expect troubles_in(greeting(person)).has(person)
}

test "the notebook's line is one sentence, which tells that person's trouble and names no gift" {
  person = each(Person.all)
  expect troubles_in(trouble(person)) == [person] and secrets_in(trouble(person)) == []
  expect trouble(person).cut('.').1 == ""
}

test "a trouble is recognized as a letter might put it" {
  (person, slip) = each(
    (Person.mam, "I know you lie\nawake."),
    (Person.mam, "You fear that Tomas will be next."),
    (Person.tomas, "Father noticed you."),
    (Person.osip, "You needn’t keep away from Mam’s door."),
    (Person.adler, "You have never seen the sea."),
    (Person.pia, "Your Aunt’s wrong about reading."),
    (Person.kasimir, "Don’t give up your music."),
    (Person.runa, "I saw the tea tin under your arm."),
  )
  expect troubles_in(slip) == [person]
}

expect troubles_in("I was waiting for the teacher.") == []

test "the same goodbye goes differently with something to bring" {
  expect reply(evening_from(north, [(:mam, none), (:osip, none)]), 1).text.contains("his pipe")
  expect reply(evening_from(north, [(:mam, none), (:osip, :cake)]), 1).text.contains("almonds")
}

expect paragraphs("One\ntwo.\n\nThree.") == ["One two.", "Three."]
