.trail, .afterglow, .intention {
  fill: none;
  stroke: var(--lantern);
  stroke-linecap: round;
  stroke-linejoin: round;
}

.trail { stroke-width: 3.5 }
.afterglow { stroke-width: 13; opacity: .16 }

.intention {
  stroke: #fff7e4;
  stroke-width: 5.5;
  stroke-dasharray: 0 12;
}

.walker {
  position: absolute;
  z-index: 5;
  width: max(20px, 4cqw);
  translate: -50% -62%;
  pointer-events: none;
}

.walker svg { position: relative; display: block; width: 100%; overflow: visible }
.walker.moving svg { animation: stride .22s ease-in-out infinite alternate }
.walker::before {
  content: "";
  position: absolute;
  inset: -110% -150%;
  background: radial-gradient(closest-side, #ffd98a66, #ffc4661c 55%, transparent);
}

.coat { fill: #fff3da; stroke: #2b1c2a; stroke-width: 2.4; paint-order: stroke }
.hat { fill: #b5483c; stroke: #2b1c2a; stroke-width: 1.6; paint-order: stroke }
.arm { fill: none; stroke: #fff3da; stroke-width: 1.8; stroke-linecap: round }
.lantern { fill: #ffd45e; stroke: #fff7e4 }

@keyframes stride { from { rotate: -4deg } to { rotate: 4deg; translate: 0 -2px } }
