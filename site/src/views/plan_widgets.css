.replan, .best button {
  min-height: 2.4rem;
  margin-top: auto;
  border: 1px solid color-mix(in srgb, currentColor 45%, transparent);
  border-radius: 4px;
  color: light-dark(var(--plan), var(--plan-light));
  font-size: .88rem;
  text-align: center;
}

:is(.replan, .best button):hover { border-color: currentColor }

.best { display: grid; gap: .25rem }
.best small { color: #c3b9d4; font-size: .78rem; text-align: center }

.chosen, .planned {
  display: inline-flex;
  align-items: center;
  gap: .3em;
  padding: .1rem .6rem;
  border: 1px solid var(--plan-light);
  border-radius: 1rem;
  background: var(--plan);
  color: #fff;
  font-size: .82rem;
  line-height: 1.4;
  white-space: nowrap;
}

.chosen { position: absolute; top: -.6rem; right: .5rem; pointer-events: none }

.plan {
  padding: .6rem 1.6rem .7rem;
  border-top: 1px solid var(--rule);
  background: #efe4cc;
  font-size: .85rem;
  line-height: 1.35;
}

.plan :is(p, ul, li) { margin: 0; padding: 0; list-style: none }
.prospect { display: flex; align-items: center; gap: .35em; color: var(--plan); font-weight: bold }
.out_of_reach .prospect { color: #a3212f }
.put_off .prospect { color: var(--faded-ink) }

@media (orientation: portrait), (max-height: 560px) {
  .plan { padding: .25rem 1rem .3rem; font-size: .78rem; line-height: 1.25 }
  .plan :is(ul, li), .prospect { display: inline }
  .prospect :global(svg) { margin-right: .25em }
  .plan li::before { content: "\a0· " / "" }
}
