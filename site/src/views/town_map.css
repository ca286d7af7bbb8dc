.map {
  /* A pin stands above its bridge, so the highest one needs room over the top of the drawing. */
  --headroom: 2.75rem;
  --caption-height: 2.4rem;
  --land: color-mix(in oklab, #453d63, #171c36 calc(var(--night) * 100%));
  --paving: color-mix(in oklab, #7b6a8e, #465078 calc(var(--night) * 100%));
  position: relative;
  display: grid;
  place-items: center;
  overflow: clip;
  container-type: size;
  background: linear-gradient(
    115deg in oklab,
    color-mix(in oklch, #f0a877, #41699b calc(var(--night) * 100%)),
    color-mix(in oklch, #c47c8e, #33558a calc(var(--night) * 100%)),
    color-mix(in oklch, #7674b0, #263f70 calc(var(--night) * 100%))
  );
}

.map.dawn {
  --land: #434d72;
  --paving: #8389ab;
  background: linear-gradient(115deg in oklch, #8fb3d9, #cdb9dc, #ffd9a8);
}

.sheet {
  position: relative;
  margin-block: var(--headroom) var(--caption-height);
  width: min(100cqw, (100cqh - var(--caption-height) - var(--headroom)) * 1.25);
  aspect-ratio: 5 / 4;
  container-type: inline-size;
}

.district {
  position: absolute;
  top: 2.2cqw;
  translate: -50% 0;
  color: #d9cde4;
  font-size: clamp(10px, 1.8cqw, 20px);
  font-style: italic;
  letter-spacing: .04em;
  line-height: 1.2;
  white-space: nowrap;
  text-shadow: 0 0 3px #14132b, 0 0 6px #14132b, 0 0 10px #14132b;
}

.district.here { color: var(--lantern) }

/* A name is left off unless map/crowd.stet finds it clear at this width. A phone has room for none. */
@container (width < 480px) { .district { display: none } }
@container (480px <= width < 640px) { .district:not(.clear-if-medium) { display: none } }
@container (width >= 640px) { .district:not(.clear-if-large) { display: none } }

/* Room is kept for the longest caption, so that no pin moves between one tap and the next. One that
   still doesn't fit grows upward. */
.caption {
  position: absolute;
  inset: auto 0 0;
  display: grid;
  place-self: end stretch;
  place-items: center;
  min-height: var(--caption-height);
  margin: 0;
  padding: 0 .75rem;
  background: #14132be6;
  color: #e9dff0;
  font-size: clamp(.78rem, 2cqw, 1rem);
  line-height: 1.25;
  text-align: center;
}

.caption.warns { color: var(--loss) }

@container (width < 32rem) {
  .sheet, .caption { --caption-height: 3.2rem }
  .caption { font-size: clamp(11px, 4.1cqw, .78rem) }
}
