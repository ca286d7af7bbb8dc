.shadow { fill: #14132b; opacity: .4 }
.deck { fill: #8d7c95 }
.parapet { fill: none; stroke: #cdbcc0; stroke-width: 4; stroke-linecap: round }
.lamp { fill: #ffe2a6; stroke: #ffc46644; stroke-width: 9; paint-order: stroke }
.bridge:is(.next, .beside) .deck { fill: #c9a988 }
.bridge:is(.next, .beside) .parapet { stroke: #fff0d0 }
.bridge:is(.met, .out_of_reach) {
  .deck { fill: var(--paving) }
  .parapet { stroke: #2b2846 }
  .lamp { fill: #2b2846; stroke: none }
}
.bridge.at_stake {
  .deck { fill: #7e3446 }
  .parapet { stroke: var(--loss) }
}

.at {
  position: absolute;
  left: var(--across);
  display: grid;
  place-content: center;
  width: 0;
  height: 0;
}

/* On a phone the pins crowd together. So a pin is only as wide as its face, every face lies above
   every name, and every name above the pins' empty corners. A transform or a z-index on the pin itself
   would lift all of it together, which is why its two parts are scaled one by one.

   That decides who is seen, and so who is picked. Parts can still overlap, and it's press_by_pointer
   in bridges.stet that keeps a stray tap from crossing. */
.pin {
  --face: clamp(28px, 5.8cqw, 68px);
  --ring: #2b2846;
  --size: 1;
  position: absolute;
  bottom: calc(var(--face) * .14);
  left: calc(var(--face) / -2 - 3px);
  display: grid;
  justify-content: center;
  justify-items: center;
  gap: 3px;
  width: calc(var(--face) + 6px);
  padding: 0;
  background: none;
  opacity: 1;
}

.head, .name { scale: var(--size); transform-origin: bottom; transition: scale .25s, translate .25s }

.head {
  position: relative;
  z-index: 3;
  border: 3px solid var(--ring);
  border-radius: 50%;
  background: var(--ring);
  box-shadow: 0 3px 10px #0008;
}

.head::after {
  content: "";
  position: absolute;
  top: 100%;
  left: 50%;
  border: calc(var(--face) * .13) solid transparent;
  border-top-color: var(--ring);
  translate: -50% 0;
  pointer-events: none;
}

.name {
  z-index: 1;
  padding: 0 .55em;
  border-radius: 1em;
  background: #1b1934e0;
  color: #f6ecd9;
  font-size: clamp(10.5px, 1.65cqw, 18px);
  line-height: 1.45;
  white-space: nowrap;
  /* It leans in from an edge of the map, and stays on top of a face that has grown or shrunk. */
  translate:
    calc((clamp(15%, var(--across), 85%) - var(--across)) * 2)
    calc((1 - var(--size)) * (var(--face) + 9px));
}

.pin:is(.next, .beside) { --ring: var(--lantern) }
.pin:is(.next, .beside) .name { background: var(--lantern); color: #2b1c12 }
.pin:is(.next, .beside) .head { box-shadow: 0 0 22px 3px #ffc46688 }
.pin.at_stake { --ring: var(--loss) }
.pin.at_stake .name { background: var(--loss); color: #2b0d14 }
.pin:is(.met, .out_of_reach) { --size: .85 }
.pin:is(.at_stake, .out_of_reach) :global(.portrait) { filter: grayscale(1) brightness(.75) }
.pin.beside { margin-bottom: max(11px, 2.3cqw) }
.pin.picked { --size: 1.15 }
.pin.picked .name { z-index: 2; font-weight: bold }

.seal {
  position: absolute;
  right: -.45em;
  bottom: -.2em;
  display: grid;
  place-items: center;
  width: 1.5em;
  height: 1.5em;
  border-radius: 50%;
  background: var(--paper);
  color: var(--ink);
  font-size: calc(var(--face) * .32);
  font-weight: bold;
  line-height: 1;
}

.seal.order { background: var(--lantern) }
.seal :global(svg) { width: 1em; height: 1em }

/* It stays within the pin's own width, and above the toll. */
.seal.keeps {
  right: -.25em;
  border: 1px solid #fff;
  border-radius: 25%;
  background: var(--plan);
  color: #fff;
  font-size: max(10px, var(--face) * .32);
}

.seal.keeps :global(svg) { fill: currentColor }
