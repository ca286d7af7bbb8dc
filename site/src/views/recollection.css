.recollection {
  display: grid;
  align-content: start;
  gap: 1rem;
  width: min(46rem, 100vw - 1rem);
  max-width: none;
  padding: clamp(1rem, 3vw, 1.6rem);
  background: var(--paper);
  color: var(--ink);
}

.recollection > * { margin: 0 }
header { display: flex; align-items: start; justify-content: space-between; gap: 1rem }
header :is(p, h2) { margin: 0 }
h2 { font-size: 1.5rem; font-weight: normal; line-height: 1.2 }
.walks { display: flex; flex-wrap: wrap; gap: .3rem }

.spread {
  display: grid;
  grid-template-columns: repeat(auto-fit, minmax(min(16rem, 100%), 1fr));
  align-items: start;
  gap: 1.25rem;
}

figure { margin: 0 }
figure :global(.sketch) { border: 1px solid var(--rule) }
figcaption { margin-top: .4rem; font-size: .9rem }

.goodbyes { --face: 2.3rem; margin: 0; padding: 0; list-style: none }
.goodbyes li { margin: 0 }
.goodbyes li + li { border-top: 1px solid var(--rule) }
details { margin: 0; padding: 0; border: 0 }

summary {
  display: flex;
  align-items: center;
  gap: .6rem;
  padding: .3rem 0;
  font-weight: normal;
  line-height: 1.2;
  cursor: pointer;
}

summary .option-text { flex: 1 }
details .prose { padding-bottom: .6rem; font-size: .9rem; line-height: 1.4 }
