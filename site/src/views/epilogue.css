.tally { color: var(--faded-ink); font-style: italic }

.fates {
  --face: 2.6rem;
  display: grid;
  gap: .8rem;
  padding: 0;
  list-style: none;
  font-size: .92rem;
  line-height: 1.35;
}

.fates li { display: flex; gap: .75rem; margin: 0 }

.fates h3 {
  display: flex;
  align-items: baseline;
  gap: .6rem;
  margin: 0;
  font-size: 1em;
  font-weight: normal;
}

.fates li:not(.put-right) :global(.portrait) { filter: saturate(.35) }
.put-right :global(.portrait) { box-shadow: 0 0 0 2px var(--paper), 0 0 0 4px #d9a12e }
