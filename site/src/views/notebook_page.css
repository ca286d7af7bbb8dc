.entries { display: grid; grid-template-columns: repeat(auto-fill, minmax(min(17rem, 100%), 1fr)); gap: 1rem }

.entry {
  position: relative;
  display: flex;
  flex-direction: column;
  gap: .45rem;
  padding: .9rem 1rem;
  border-radius: 4px;
  background: var(--paper);
  color: var(--ink);
  font-size: .92rem;
  line-height: 1.3;
  box-shadow: 0 4px 14px #0007;
}

.entry header, .fact { display: flex; align-items: center; gap: .6rem }
.entry header h3 { margin: 0; font-size: 1rem }
.entry p { margin: 0 }
.trouble { font-style: italic }
.unmet .trouble { color: var(--faded-ink) }
.unmet :global(.portrait) { filter: saturate(.3) }
