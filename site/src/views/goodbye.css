.meeting { --face: 5rem; display: flex; align-items: center; gap: 1rem }
.meeting :is(p, h2) { margin: 0 }
.relation { color: var(--faded-ink); font-style: italic; line-height: 1.2 }
.topics { padding-bottom: 1.25rem }
.marks { display: grid; justify-items: end; margin-left: auto }
.marks:empty { display: none }
.repeat { color: var(--faded-ink); font-style: italic; white-space: nowrap }
.parting { padding-top: .8rem; border-top: 1px solid var(--rule) }

.received {
  display: flex;
  align-items: center;
  gap: .75rem;
  padding: .55rem .75rem;
  border: 1px dashed #bfa87c;
  border-radius: 8px;
  line-height: 1.25;
}

.pockets {
  padding: .8rem 1.6rem 1rem;
  border-top: 1px solid var(--rule);
  background: #efe4cc;
  font-size: .85rem;
}

.pockets h2 { margin: 0 0 .35rem; font-weight: normal }

.pockets ul {
  display: flex;
  flex-wrap: wrap;
  gap: .25rem .9rem;
  margin: 0;
  padding: 0;
  list-style: none;
}

.pockets li { display: flex; align-items: center; gap: .3rem; margin: 0 }
.pockets p { margin: 0; color: var(--faded-ink); font-style: italic }

@media (orientation: portrait), (max-height: 560px) {
  .meeting { --face: 3.8rem }

  /* The scene needs the room, so the heading and the gifts run on as one paragraph. */
  .pockets { padding: .25rem 1rem .3rem; font-size: .78rem; line-height: 1.25 }
  .pockets :is(h2, ul, li, p) { display: inline }
  .pockets h2 { margin-right: .5em; font-size: .68rem; line-height: 1 }
  .pockets li:not(:last-child)::after { content: "\a0· " / "" }
  .pockets :global(.gift-icon), .pockets p span { display: none }
}
