.atlas { display: grid; align-content: start; gap: 1.25rem; height: 100%; padding: 1.75rem max(1rem, 50% - 36rem) 3rem; overflow-y: auto; background: #1c1b38; animation: appear .4s }
.atlas > header { display: flex; flex-wrap: wrap; align-items: end; justify-content: space-between; gap: 1rem 3rem }
hgroup { flex: 1 1 20rem; max-width: 34rem }
h2, h3 { margin: 0; font-weight: normal }
h2 { font-size: 1.9rem }
h3 { margin-top: 1rem; font-size: 1.3rem }
hgroup p { margin: .3rem 0 0; color: #c3b9d4; font-size: .95rem }

.figures { display: flex; gap: clamp(1rem, 3vw, 2rem); margin: 0 }
.figures dt { color: #c3b9d4; font-size: .8rem; font-weight: normal }
.figures dd { margin: 0; color: var(--lantern); font-size: 1.6rem; line-height: 1.2 }

.plates { display: grid; grid-template-columns: repeat(auto-fill, minmax(min(12rem, 42vw), 1fr)); gap: 1rem }
.plate { display: flex; flex-direction: column; align-items: stretch; justify-content: start; gap: 0; padding: .45rem .45rem .6rem; border-radius: 4px; font-size: .92rem; line-height: 1.25; text-align: start; white-space: normal }
.plate :is(b, small) { padding-inline: .2rem }
.plate small { margin-top: .15rem; color: inherit; font-size: .78rem; opacity: .8 }
.faces { --face: 1.9rem; display: flex; margin: -1rem 0 .25rem .2rem }
.faces :global(.portrait) { margin-right: -.3rem; border: 2px solid var(--card-color) }

.found { --card-color: var(--paper); background: var(--paper); color: var(--ink); box-shadow: 0 4px 14px #0007; transition: translate .15s }
.found:hover { translate: 0 -3px }

.unfound {
  --card-color: #1c1b38;
  --sketch-water: #30365f;
  --sketch-land: #232247;
  --sketch-shore: #3d4270;
  --sketch-span: #565a86;
  --sketch-missed: #b0606c;
  --sketch-stop: #a9a5c9;
  border: 1px dashed #4b4a78;
  color: #c3b9d4;
}

.unfound b { font-weight: normal }
.unfound :global(.portrait) { filter: saturate(.3) brightness(.85) }
