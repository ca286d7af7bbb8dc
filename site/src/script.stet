// Chooses the words for each goodbye and letter. They are in story/, a file for each person.
import ./evening { Evening, Letter, was_given }
import ./people { Gift, Person }
import ./story/adler
import ./story/kasimir
import ./story/mam
import ./story/osip
import ./story/part { Part, Passage }
import ./story/pia
import ./story/runa
import ./story/tomas

fn part_of(person: Person) -> Part {
  match person {
    :mam => mam.lines
    :tomas => tomas.lines
    :osip => osip.lines
    :adler => adler.lines
    :pia => pia.lines
    :kasimir => kasimir.lines
    :runa => runa.lines
  }
}

pub fn greeting(person: Person) -> Text { part_of(person).greeting }

pub fn trouble(person: Person) -> Text { part_of(person).trouble }

pub fn parting(person: Person) -> Text { part_of(person).parting }

// What's said on the evening's bridge at this position, between the greeting and the parting.
pub fn reply(evening: Evening, position: Size) -> Passage {
  require position < evening.walk.met.size
  claim result.draws_on == evening.topics[position]
  claim if result.draws_on is some(gift) { was_given(gift, evening.walk.met[..position]) }

  replies = part_of(evening.walk.met[position]).replies
  topic = evening.topics[position]
  replies.first_where(passage => passage.draws_on == topic) else panic("every topic has a reply")
}

pub fn salutation(person: Person) -> Text { part_of(person).salutation }

pub fn signature(person: Person) -> Text { part_of(person).signature }

pub fn letter_body(letter: Letter) -> Text {
  written = part_of(letter.to)
  match letter.subject {
    :apology => written.apology
    :memory => written.memory
    :tidings => written.tidings
  }
}

pub fn news_in_spring(evening: Evening, person: Person) -> Text {
  spec fates = part_of(person)
  claim result == (if evening.has_put_right(person) { fates.put_right } else { fates.left_undone })

  written = part_of(person)
  if evening.has_put_right(person) { written.put_right } else { written.left_undone }
}

// The story's files wrap their lines, and leave a blank one between paragraphs.
pub fn paragraphs(text: Str) -> List<Text> {
  text.split_text("\n\n").map(paragraph => paragraph.replace("\n", " "))
}
