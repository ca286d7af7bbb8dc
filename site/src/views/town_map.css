.map {
  --night: 0;
  --land: color-mix(in oklab, #453d63, #171c36 calc(var(--night) * 100%));
  --paving: color-mix(in oklab, #756488, #363d60 calc(var(--night) * 100%));
  position: relative;
  display: grid;
  place-items: center;
  overflow: clip;
  container-type: size;
  background: linear-gradient(
    115deg in oklab,
    color-mix(in oklab, #f0a877, #41699b calc(var(--night) * 100%)),
    color-mix(in oklab, #c47c8e, #33558a calc(var(--night) * 100%)),
    color-mix(in oklab, #7674b0, #263f70 calc(var(--night) * 100%))
  );
}

.sheet { position: relative; width: min(100cqw, 125cqh); aspect-ratio: 5 / 4 }
