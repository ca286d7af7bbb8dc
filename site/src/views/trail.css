.trail, .afterglow, .intention {
  fill: none;
  stroke: var(--lantern);
  stroke-linecap: round;
  stroke-linejoin: round;
}

.trail { stroke-width: 3.5 }
.afterglow { stroke-width: 13; opacity: .16 }

.intention {
  stroke: #fff7e4;
  stroke-width: 5.5;
  stroke-dasharray: 0 12;
}

/* The walker is drawn before every name, and must have no z-index, so as to pass behind them. At
   rest they step aside from the pins, as far as map/crowd.stet says for this width. */
.walker {
  --aside: var(--small);
  position: absolute;
  width: max(20px, 4cqw);
  translate: -50% -62%;
  transition: transform .4s;
}

.walker:not(.moving) { transform: translate(var(--aside)) }
@container (width >= 480px) { .walker { --aside: var(--medium) } }
@container (width >= 640px) { .walker { --aside: var(--large) } }

.walker svg { position: relative; display: block; width: 100%; overflow: visible }
.walker.moving svg { animation: stride .22s ease-in-out infinite alternate }
.walker::before {
  content: "";
  position: absolute;
  inset: -110% -150%;
  background: radial-gradient(closest-side, #ffd98a66, #ffc4661c 55%, transparent);
  pointer-events: none;
}

.coat { fill: #fff3da; stroke: #2b1c2a; stroke-width: 2.4; paint-order: stroke }
.hat { fill: #b5483c; stroke: #2b1c2a; stroke-width: 1.6; paint-order: stroke }
.arm { fill: none; stroke: #fff3da; stroke-width: 1.8; stroke-linecap: round }
.lantern { fill: #ffd45e; stroke: #fff7e4 }

@keyframes stride { from { rotate: -4deg } to { rotate: 4deg; translate: 0 -2px } }
