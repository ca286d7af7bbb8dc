.cost, .room { color: #3d6247; font-style: italic }
.advice { display: flex; align-items: center; gap: .3em; color: var(--plan); font-weight: bold }
.dear { color: #a3212f; font-style: normal; font-weight: bold }
.give-up { align-self: center; margin: -.6rem 0 1.2rem; color: var(--faded-ink); font-size: .85rem }
