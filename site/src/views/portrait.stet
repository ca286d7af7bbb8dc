// A small round picture of each person.
import ../people { Person }

table backdrop(person: Person) -> Literal {
  :mam     => "#d98b78"
  :tomas   => "#8fb59a"
  :osip    => "#7fa9c4"
  :adler   => "#b3a0cf"
  :pia     => "#f0c96b"
  :kasimir => "#e39d58"
  :runa    => "#79bdb7"
}

pub view Portrait(person: Person) {
  <svg
    class="portrait"
    viewBox="8 6 84 84"
    aria-hidden="true"
    data-person={person.name}
    style.background-color={backdrop(person)}
  >
    match person {
      :mam => <Mam/>
      :tomas => <Tomas/>
      :osip => <Osip/>
      :adler => <Adler/>
      :pia => <Pia/>
      :kasimir => <Kasimir/>
      :runa => <Runa/>
    }
  </svg>
}

view Bust(coat: Literal, skin: Literal, mouth: Str) {
  <path fill={coat} d="M16 100C16 80 32 75 50 75S84 80 84 100Z"/>
  <path
    fill={skin}
    d="M43 62h14v14a7 6 0 0 1 -14 0ZM28 50a4 5 0 1 0 8 0a4 5 0 1 0 -8 0M64 50a4 5 0 1 0 8 0a4 5 0 1 0 -8 0"
  />
  <ellipse fill="#0002" cx="50" cy="68" rx="7" ry="6"/>
  <ellipse fill={skin} cx="50" cy="49" rx="18" ry="21"/>
  for side in [-1, 1] {
    <circle fill="#d9584a38" cx={50 + side * 11} cy="56" r="4"/>
    <ellipse fill="#33222b" cx={50 + side * 7} cy="49" rx="1.8" ry="2.2"/>
  }
  <path class="line" stroke="#0004" d="M50 51q3 5 -1 6"/>
  <path class="line" stroke="#8c3f3a" d={mouth}/>
}

view Mam() {
  <path fill="#7c2f3e" d="M26 52C24 14 76 14 74 52C73 68 62 74 50 76C38 74 27 68 26 52Z"/>
  <Bust coat="#4b3a55" skin="#edbf9f" mouth="M45 62q5 2 10 0"/>
  <path fill="#6e5a55" d="M32 47C32 24 68 24 68 47C62 43 54 40 50 34C46 40 38 43 32 47Z"/>
  <path
    fill="#9a3c4c"
    d="M26 56C21 12 79 12 74 56L68 58C71 20 29 20 32 58ZM50 73L37 86L47 85L50 78L55 87L64 84Z"
  />
  <path class="line" stroke="#6e5a55" d="M39 45l6 -1.5M61 45l-6 -1.5"/>
}

view Tomas() {
  <Bust coat="#35506b" skin="#edbf9f" mouth="M46 63q4 -2 8 0"/>
  <path
    fill="#2e2430"
    d="M31 49L27 36L32 35L31 26L39 27L43 19L50 24L59 19L61 26L70 26L68 34L73 37L69 49L65 38L58 41L55 35L47 41L45 35L36 40Z"
  />
  <path class="line" stroke="#2e2430" d="M39 43.5l7 2M61 43.5l-7 2"/>
  <path class="line" stroke="#e9dfc8" d="M28 85q22 6 44 0M21 92q29 6 58 0"/>
}

view Osip() {
  <Bust coat="#2c3a4d" skin="#d9a07e" mouth="M46 63h8"/>
  <path
    fill="#e9e6df"
    d="M31 50C29 74 42 84 50 85C58 84 71 74 69 50C66 60 58 58 50 57.5C42 58 34 60 31 50Z"
  />
  <path fill="#24304a" d="M30 38C22 18 78 18 70 38Z"/>
  <path fill="#141b2e" d="M29 35h42l1 5q-22 4 -44 0Z"/>
  <path class="line" stroke="#e9e6df" d="M39 45h7M61 45h-7"/>
  <path class="line" stroke="#6b4430" d="M47 64h7l12 6"/>
  <path fill="#6b4430" d="M64 64h8v6a4 4 0 0 1 -8 0Z"/>
}

view Adler() {
  <circle fill="#c9c6cc" cx="50" cy="21" r="9"/>
  <Bust coat="#33293f" skin="#f2d0b8" mouth="M46 62h8"/>
  <path fill="#dedbe0" d="M31 49C25 17 75 17 69 49C65 40 58 37 50 33C42 37 35 40 31 49Z"/>
  <path fill="#f7f1e3" d="M42 70q8 4 16 0l2 9q-10 5 -20 0Z"/>
  <circle fill="#b5483c" cx="50" cy="80" r="3"/>
  <path
    class="line"
    stroke="#6b5233"
    d="M37 49a5.5 5.5 0 1 0 11 0a5.5 5.5 0 1 0 -11 0M52 49a5.5 5.5 0 1 0 11 0a5.5 5.5 0 1 0 -11 0M48 48h4"
  />
}

view Pia() {
  <g transform="translate(5 12) scale(.9)">
    <path
      fill="#b4502c"
      d="M33 42C16 40 10 58 14 70C24 68 28 58 34 54ZM67 42C84 40 90 58 86 70C76 68 72 58 66 54Z"
    />
    <Bust coat="#f7f1e3" skin="#f5cdb0" mouth="M44 61q6 5 12 0"/>
    <path fill="#c45c33" d="M31 50C24 16 76 16 69 50L66 42Q50 39 34 42Z"/>
    <path fill="#3f7391" d="M29 45l-9 -6v11ZM71 45l9 -6v11Z"/>
    <path class="line" stroke="#b4502c" d="M39 55h.1M42 57h.1M61 55h.1M58 57h.1"/>
  </g>
}

view Kasimir() {
  <path
    fill="#3a2622"
    d="M31 34C20 42 24 50 26 52C22 62 32 66 36 62H64C68 66 78 62 74 52C76 50 80 42 69 34Z"
  />
  <Bust coat="#4d5a3a" skin="#c98f68" mouth="M45 63q6 3 11 -2"/>
  <path fill="#3a2622" d="M50 57q-6 -1 -11 4q7 1 11 -2q4 3 11 2q-5 -5 -11 -4Z"/>
  <g transform="rotate(-9 50 36)">
    <path fill="#33293f" d="M33 35C31 10 69 10 67 35ZM20 37a30 5 0 1 0 60 0a30 5 0 1 0 -60 0"/>
    <path fill="#b5483c" d="M33 28h34v4h-34Z"/>
  </g>
  <path fill="#b5483c" d="M40 73q10 6 20 0l1 6l-7 3l4 12h-9l-1 -12l-9 -3Z"/>
}

view Runa() {
  <path fill="#4a2f2a" d="M28 50C23 15 77 15 72 50C74 62 70 72 62 74H38C30 72 26 62 28 50Z"/>
  <Bust coat="#2f5f66" skin="#e3b08c" mouth="M46 62q4 1.6 8 0"/>
  <path fill="#5a3930" d="M30 56C24 16 76 16 70 56C68 44 62 40 57 33C50 42 36 42 30 56Z"/>
  <path
    fill="#5a3930"
    d="M68 54q7 5 3 11q5 6 0 11q4 6 -1 11q2 5 -3 9q-4 -5 -2 -9q-4 -5 -1 -11q-3 -6 1 -11Z"
  />
  <circle fill="#f7f1e3" cx="34" cy="35" r="4"/>
  <circle fill="#e0a63c" cx="34" cy="35" r="1.5"/>
}
