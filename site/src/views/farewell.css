main {
  display: grid;
  grid-template-columns: repeat(2, minmax(0, 1fr));
  gap: var(--paper-gap);
  align-items: start;
}

h2 { font-size: 1.25rem; }

.posting { grid-column: 1 / -1; padding: 0.6rem; }

.appointment {
  display: flex;
  flex-wrap: wrap;
  gap: 1rem 2rem;
  align-items: center;
  padding: 1.1rem 1rem 0.8rem;
}

.appointment > :first-child { flex: 4 1 24rem; }
.appointment > .stack { --gap: 0.5rem; flex: 1 1 14rem; }

.title { color: var(--wax); font-size: clamp(1.8rem, 4vw, 2.7rem); line-height: 1.15; }
.summary { margin-top: 0.5rem; font-weight: 700; }

.stack button { width: 100%; }

.paper :global(:is(th, td)) { padding: 0.3rem 0.25rem; }

/* A row of figures isn't shaded under the pointer. */
.paper :global(td) { background: var(--paper); }

@media (width < 760px) {
  main { grid-template-columns: minmax(0, 1fr); }
}
