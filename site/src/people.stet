// The seven people who wait on the bridges, and what each of them has to give.

pub table Person | called: Str  | relation: Str {
  mam            | "Mam"        | "your mother"
  tomas          | "Tomas"      | "your brother"
  osip           | "Osip"       | "the ferryman"
  adler          | "Miss Adler" | "your teacher"
  pia            | "Pia"        | "the girl next door"
  kasimir        | "Kasimir"    | "your oldest friend"
  runa           | "Runa"       | "who was to come with you"
}
