.sketch { display: block; width: 100%; background: var(--sketch-water, #a9c3c9) }
.land { fill: var(--sketch-land, #fbf4e2); stroke: var(--sketch-shore, #7d9aa3); stroke-width: 4 }
.span { stroke: var(--sketch-span, #c2a36b); stroke-width: 34 }
.span.missed { stroke: var(--sketch-missed, #c4503a) }

.ink {
  fill: none;
  stroke: #27304f;
  stroke-width: 12;
  stroke-linecap: round;
  stroke-linejoin: round;
}

.home { fill: #fbf4e2; stroke: #27304f; stroke-width: 11 }
.last-stop { fill: var(--sketch-stop, #27304f) }
