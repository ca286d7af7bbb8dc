@import "stet/look";

@palette { color: #a4452f; gray: warm }

:root {
  --font-sans: "Iowan Old Style", "Palatino Linotype", Palatino, "Book Antiqua", Georgia, serif;
  --font-heading: var(--font-sans);
  --font-size: 17px;
  --radius: 6px;
  --lantern: #ffcf7d;
  --loss: #ff8f94;
  --midnight: #14132b;
  --paper: #f6eedc;
  --ink: #2e2530;
  --faded-ink: #6a5c5c;
  --rule: #d9cbb0;
  --wax: #9c3f2c;
  --plan: #1f5a86;
  --plan-light: #bfe3ff;
}

/* The frame */

.game {
  display: grid;
  grid-template: auto minmax(0, 1fr) / minmax(0, 1fr);
  height: 100dvh;
  background: var(--midnight);
  color: var(--paper);
}

.masthead { display: flex; align-items: center; gap: 1rem; min-height: 3.2rem; padding: 0 1.25rem }
.masthead h1 { margin: 0 auto 0 0; font-size: 1.3rem; font-weight: normal; letter-spacing: .01em }
.masthead i { color: var(--lantern) }
.masthead [role="tablist"] { align-self: stretch; margin: 0; border: 0; box-shadow: none }
.masthead [role="tab"] { color: #c3b9d4; font-size: 1rem }
.masthead [role="tab"][aria-selected="true"] { border-color: var(--lantern); color: var(--lantern) }

.unsaved {
  margin: 0 auto 0 0;
  padding: .2em .5em;
  border: 1px solid;
  border-radius: var(--radius);
  background: var(--loss);
  color: #2b0d14;
  font-size: clamp(.7rem, 3vw, .9rem);
  line-height: 1.15;
}

.game [role="tabpanel"] { height: 100%; margin: 0; padding: 0 }

.evening {
  display: grid;
  grid-template: minmax(0, 1fr) / minmax(0, 1fr) clamp(22rem, 34vw, 31rem);
  height: 100%;
}

.paper {
  display: grid;
  grid-template: minmax(0, 1fr) / minmax(0, 1fr);
  background: var(--paper);
  color: var(--ink);
}

/* The map is a stack of these. Each is painted by itself, so a moving one doesn't repaint the town. */
.layer {
  position: absolute;
  inset: 0;
  width: 100%;
  height: 100%;
  overflow: visible;
  pointer-events: none;
  will-change: transform;
}

/* A scene is one page of the story. */

.scene {
  display: flex;
  flex-direction: column;
  gap: .8rem;
  padding: 1.5rem 1.6rem 0;
  overflow-y: auto;
  line-height: 1.5;
  animation: appear .5s;
}

.scene > * { flex: none; margin: 0 }
.scene h2 { font-size: 1.65rem; font-weight: normal; line-height: 1.15; outline: none }
.eyebrow { color: var(--wax); font-size: .74rem; letter-spacing: .12em; text-transform: uppercase }
.scene > .eyebrow { margin-bottom: -.5rem }

.aside { color: var(--faded-ink); font-style: italic }
.prose { display: grid; gap: .6rem }
.prose p { margin: 0 }
.mended { color: #8a5a00; font-style: italic }
.mended::before { content: "✦ " / "" }

/* views/crossroads.css works from these paddings and margins, and from the button's height. */
.actions { display: grid; padding: .4rem 0 1.2rem }

.actions.pinned {
  position: sticky;
  bottom: 0;
  margin: -.5rem -.5rem 0;
  padding: .9rem .5rem;
  background: linear-gradient(transparent, var(--paper) .8rem);
}

.actions button:not(.primary) {
  border: 1px dashed #bfa87c;
  background: none;
  color: var(--faded-ink);
  opacity: 1;
}

.actions button:not(.primary, :disabled) { border: 1px solid var(--wax); color: var(--wax) }
.actions.pair { grid-template-columns: 1fr 1fr; gap: .6rem }
.actions button { min-height: 2.7rem; font-size: 1rem }

.options { display: grid; gap: .45rem }

.option {
  display: flex;
  align-items: center;
  justify-content: start;
  gap: .75rem;
  width: 100%;
  padding: .5rem .7rem;
  border: 1px solid var(--rule);
  border-radius: 8px;
  background: #fffaee;
  font-size: 1rem;
  line-height: 1.28;
  text-align: start;
  white-space: normal;
}

.option:hover { border-color: var(--wax) }

.option[aria-pressed="true"] {
  border-color: var(--wax);
  background: #ffeec9;
  box-shadow: 0 0 0 1px var(--wax);
}

.option-text { display: grid }
.option small { font-size: .82rem }

.pill {
  padding: .25rem .65rem;
  border: 1px solid var(--rule);
  border-radius: 1rem;
  font-size: .82rem;
}

.pill[aria-pressed="true"] { border-color: var(--ink); background: var(--ink); color: var(--paper) }

/* An album is a page of small maps. */

.album {
  display: grid;
  align-content: start;
  gap: 1.25rem;
  height: 100%;
  padding: 1.75rem max(1rem, 50% - 36rem) 3rem;
  overflow-y: auto;
  background: #1c1b38;
  animation: appear .4s;
}

.album > header {
  display: flex;
  flex-wrap: wrap;
  align-items: end;
  justify-content: space-between;
  gap: 1rem 3rem;
}

.album hgroup { flex: 1 1 20rem; max-width: 34rem }
.album :is(hgroup h2, h3) { margin: 0; font-weight: normal }
.album hgroup h2 { font-size: 1.9rem }
.album h3 { margin-top: 1rem; font-size: 1.3rem }
.album hgroup p { margin: .3rem 0 0; color: #c3b9d4; font-size: .95rem }

.plates {
  display: grid;
  grid-template-columns: repeat(auto-fill, minmax(min(12rem, 42vw), 1fr));
  gap: 1rem;
}

.plate {
  display: flex;
  flex-direction: column;
  align-items: stretch;
  justify-content: start;
  gap: 0;
  padding: .45rem .45rem .6rem;
  border-radius: 4px;
  font-size: .92rem;
  line-height: 1.25;
  text-align: start;
  white-space: normal;
}

.plate :is(b, small) { padding-inline: .2rem }
.plate small { margin-top: .15rem; color: inherit; font-size: .78rem; opacity: .8 }

.found {
  --card-color: var(--paper);
  background: var(--paper);
  color: var(--ink);
  box-shadow: 0 4px 14px #0007;
  transition: translate .15s;
}

.found:hover { translate: 0 -3px }

@keyframes appear { from { opacity: 0 } }

@media (orientation: portrait) {
  :root { --font-size: 16px }
  .masthead { gap: .4rem; min-height: 2.7rem; padding: 0 .75rem }
  .masthead h1 { font-size: min(1.2rem, 4.1vw); line-height: 1.15 }
  .masthead i { display: inline-block }
  .masthead [role="tablist"] { flex: none; gap: min(1.25rem, 3.6vw) }
  .masthead [role="tab"] { font-size: min(1rem, 4vw) }
  .evening { grid-template: min(80vw + 4.8rem, 50dvh + .8rem) minmax(0, 1fr) / minmax(0, 1fr) }
  .scene { gap: .6rem; padding: 1rem 1rem 0 }
  .scene h2 { font-size: 1.35rem }
  .actions.pinned { padding-block: .6rem .4rem }
}

/* Stet's look exempts a chosen thing from high contrast, which would mix our colors with the theme's.
   Here it takes the theme's like the rest, and is framed. An outline would give way to the focus's. */
@media (forced-colors: active) {
  [aria-pressed="true"], [aria-selected="true"], [aria-current] {
    position: relative;
    background: Canvas;
    color: CanvasText;
    border-color: Highlight;
    forced-color-adjust: auto;

    &::before {
      content: "";
      position: absolute;
      inset: 0;
      border: 3px solid Highlight;
      border-radius: inherit;
      pointer-events: none;
    }
  }
}

@media (prefers-reduced-motion: reduce) {
  *, ::before, ::after { animation: none !important; transition: none !important }
}
