import ./helpers { evening_from, island, north }

// This one ends in the east, with Tomas and Miss Adler missed.
fn finished_evening() -> Evening {
  evening_from(island, [
    (:mam, none), (:kasimir, :cake), (:runa, :pawnshop), (:osip, :ticket), (:pia, none),
  ])
}

test "a gift changes hands at the parting" {
  var evening = evening_from(north, [])
  evening.cross(:mam)
  expect evening.companion() == :mam and evening.gathered() == []
  evening.bring_up(none)
  expect evening.companion() == :mam and evening.gathered() == [:cake]
  evening.walk_on()
  expect evening.companion() is none and evening.stage == :choosing
}

test "only what was gathered earlier can be brought up" {
  var evening = evening_from(north, [(:mam, none)])
  evening.cross(:osip)
  evening.bring_up(:ticket)
  evening.bring_up(:watch)
  expect evening.stage == :greeting
  evening.bring_up(:cake)
  evening.bring_up(none)
  expect evening.topics == [none, :cake]
  expect evening.put_right() == [:osip]
}

test "nobody leaves in the middle of a goodbye" {
  var evening = evening_from(north, [])
  evening.cross(:mam)
  before = copy evening
  evening.cross(:osip)
  evening.walk_on()
  evening.stop()
  evening.post()
  expect evening == before
}

test "the letters begin when the bridges run out" {
  evening = finished_evening()
  expect evening.stage == :writing
  expect evening.letters.map(letter => letter.to) == [:tomas, :adler]
}

test "a walk that's cut short owes a letter to those who were still in reach" {
  var evening = evening_from(north, [(:kasimir, none), (:pia, none)])
  evening.stop()
  expect evening.letters.map(letter => letter.to) == [:mam, :tomas, :osip, :adler, :runa]
}

test "a letter puts something right once it's posted" {
  var evening = finished_evening()
  evening.rewrite(Letter { to: :tomas, subject: :tidings })
  expect evening.put_right() == [:runa]
  evening.post()
  expect evening.put_right() == [:tomas, :runa]
}

test "a letter can't pass on what wasn't gathered, go to someone met, or change once posted" {
  var evening = evening_from(north, [(:mam, none)])
  evening.stop()
  drafts = copy evening.letters
  evening.rewrite(Letter { to: :tomas, subject: :tidings })
  evening.rewrite(Letter { to: :mam, subject: :memory })
  evening.post()
  evening.rewrite(Letter { to: :pia, postscript: "Too late." })
  expect evening.letters == drafts
}
