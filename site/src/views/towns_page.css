.plate { text-decoration: none }
.plate b { margin-top: .45rem }
.plate[aria-current] { outline: 3px solid var(--lantern); outline-offset: 3px }
header button { border: 1px solid #4b4a78; background: none; font-size: .92rem }
