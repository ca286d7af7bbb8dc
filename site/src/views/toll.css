.toll {
  --face: clamp(14px, 2.5cqw, 28px);
  position: absolute;
  top: 1.6cqw;
  z-index: 4;
  display: flex;
  align-items: center;
  gap: 2px;
  padding: 2px 3px 2px .55em;
  border: 1px solid var(--loss);
  border-radius: 2em;
  background: #3a1626f0;
  color: #ffd2d2;
  font-size: clamp(10px, 1.5cqw, 16px);
  line-height: 1;
  /* Near an edge of the map, it hangs toward the middle. */
  translate: calc(var(--across) * -1) 0;
  pointer-events: none;
}

/* A toll is left off below the width at which map/crowd.stet finds it clear of the other pins. */
@container (width < 245px) { .toll.from-px245 { display: none } }
@container (width < 265px) { .toll.from-px265 { display: none } }
@container (width < 290px) { .toll.from-px290 { display: none } }
@container (width < 360px) { .toll.from-px360 { display: none } }
@container (width < 480px) { .toll.from-px480 { display: none } }
@container (width < 640px) { .toll.from-px640 { display: none } }

/* A tap goes through a toll, so nobody else's may hide the picked pin. */
.toll.behind { z-index: 1 }
.toll :global(.portrait) { margin-left: min(0px, 1cqw - 8px) }
.toll :global(.portrait:first-of-type) { margin-left: .2em }
