.cost, .room { color: #3d6247; font-style: italic }
.advice { display: flex; align-items: center; gap: .3em; color: var(--plan); font-weight: bold }
.dear { color: #a3212f; font-style: normal; font-weight: bold }
.give-up { align-self: center; margin: -.6rem 0 1.2rem; color: var(--faded-ink); font-size: .85rem }

/* Once a way is picked, the Cross button is pinned over the foot of the panel. The lengths below
   follow from those of .actions in style.css. */

/* A way is scrolled clear of the button's 2.7rem and its padding, which is .9rem above and below. */
.way, .way .option-text { scroll-margin-bottom: 4.5rem }

/* Pinning must take no height from the panel, which would move the ways if it's scrolled to its end.
   An unpinned button has 1.6rem around it. A pinned one has 1.8rem of padding and a top margin of
   -.5rem, and this makes up the rest. */
#crossroads .pinned { margin-bottom: .3rem }

/* Here the pinned button has only 1rem of padding, so it covers .8rem less, and needs that much more
   margin. */
@media (orientation: portrait) {
  .way, .way .option-text { scroll-margin-bottom: 3.7rem }
  #crossroads .pinned { margin-bottom: 1.1rem }
}
