main {
  display: grid;
  grid-template-columns: minmax(0, 5fr) minmax(0, 6fr);
  gap: var(--paper-gap);
  align-items: start;
}

main > .stack { --gap: var(--paper-gap); }
section.stack { --gap: 0.6rem; }
h2 { font-size: 1.25rem; }

.result { grid-column: 1 / -1; padding: 0.6rem; }

.stroke { fill: none; stroke: var(--chalk); stroke-linecap: round; stroke-linejoin: round; stroke-width: 3.5; }
.stroke-1 { stroke: var(--brass); }
.stroke-0 { stroke: var(--pink-chalk); }

.verdict {
  display: flex;
  flex-wrap: wrap;
  gap: 1rem 2.5rem;
  align-items: center;
  padding: 1.1rem 1rem 0.8rem;
}

.verdict > .stack { --gap: 0.5rem; flex: 1 1 14rem; }
.verdict button { width: 100%; }

.grade { color: var(--wax); font-size: clamp(3.4rem, 7vw, 5rem); line-height: 1.05; }
.grade small { color: var(--ink); font-size: 0.35em; font-weight: 400; letter-spacing: 0; }

figure { display: flex; flex: 3 1 20rem; gap: 1rem; align-items: center; }
figcaption { margin-top: 0.3rem; }

blockquote {
  margin: 0;
  padding: 0;
  border: 0;
  color: inherit;
  font-size: clamp(1rem, 1.8vw, 1.25rem);
  font-style: italic;
  line-height: 1.3;
}

.paper :global(:is(th, td)) { padding: 0.25rem; white-space: normal; }
.paper :global(:is(th, td):not(:nth-child(2))) { width: 1%; padding-right: 0.6rem; white-space: nowrap; }

.outcome { display: block; line-height: 1.25; }
.slip { display: block; color: var(--faded-ink); line-height: 1.25; }
.earned { font-size: 1.2rem; }
.halves-0 { color: var(--wax); }
.halves-1 { color: var(--caution); }
.halves-2 { color: var(--approved); }

@media (width < 760px) {
  main { grid-template-columns: minmax(0, 1fr); }
}
