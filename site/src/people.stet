// The seven people who wait on the bridges, and what each of them has to give.
import json { Json }

pub table Person | called: Str  | relation: Str {
  mam            | "Mam"        | "your mother"
  tomas          | "Tomas"      | "your brother"
  osip           | "Osip"       | "the ferryman"
  adler          | "Miss Adler" | "your teacher"
  pia            | "Pia"        | "the girl next door"
  kasimir        | "Kasimir"    | "your oldest friend"
  runa           | "Runa"       | "who was to come with you"
}

pub Person is Json

pub type GiftKind = keepsake | news

pub table Gift | kind: GiftKind | title: Str                       | prompt: Str {
  cake         | :keepsake      | "Mam’s plum cake"                | "Share Mam’s plum cake"
  boatyard     | :news          | "Tomas is staying"               | "Say that Tomas is staying"
  watch        | :keepsake      | "Father’s watch"                 | "Show Father’s watch"
  sight        | :news          | "Miss Adler is losing her sight" | "Speak of Miss Adler’s sight"
  drawing      | :keepsake      | "Pia’s drawing of the town"      | "Unfold Pia’s drawing"
  pawnshop     | :news          | "Kasimir pawned his fiddle"      | "Tell how your fare was paid"
  ticket       | :keepsake      | "Runa’s unused ticket"           | "Show Runa’s ticket"
}

pub Gift is Json

pub table Person.gives(self) -> Gift {
  :mam     => :cake
  :tomas   => :boatyard
  :osip    => :watch
  :adler   => :sight
  :pia     => :drawing
  :kasimir => :pawnshop
  :runa    => :ticket
}

// The one thing that would put their trouble right. These run in two rings, the family's and the
// neighbors', so no order of goodbyes suits everyone.
pub table Person.needs(self) -> Gift {
  :mam     => :boatyard
  :tomas   => :watch
  :osip    => :cake
  :adler   => :ticket
  :pia     => :sight
  :kasimir => :drawing
  :runa    => :pawnshop
}

claim every person: Person { person.needs() != person.gives() }
claim every gift: Gift { Person.all.count(person => person.gives() == gift) == 1 }
claim every gift: Gift { Person.all.count(person => person.needs() == gift) == 1 }
