.progress { display: grid; gap: .6rem }
.figures { display: flex; gap: clamp(1rem, 3vw, 2rem); margin: 0 }
.figures dt { color: #c3b9d4; font-size: .8rem; font-weight: normal }
.figures dd { margin: 0; color: var(--lantern); font-size: 1.6rem; line-height: 1.2 }

.leaf { position: relative; display: grid; grid-template: 1fr auto / minmax(0, 1fr); gap: .35rem }

.faces { --face: 1.9rem; display: flex; margin: -1rem 0 .25rem .2rem }
.faces :global(.portrait) { margin-right: -.3rem; border: 2px solid var(--card-color) }

.unfound {
  --card-color: #1c1b38;
  --sketch-water: #30365f;
  --sketch-land: #232247;
  --sketch-shore: #3d4270;
  --sketch-span: #565a86;
  --sketch-missed: #b0606c;
  --sketch-stop: #a9a5c9;
  border: 1px dashed #4b4a78;
  color: #c3b9d4;
}

.unfound b { font-weight: normal }
.unfound :global(.portrait) { filter: saturate(.3) brightness(.85) }
