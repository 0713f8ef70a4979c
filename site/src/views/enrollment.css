main { display: grid; grid-template-columns: 1.25fr 1fr; gap: 0.8rem 3rem; align-content: start; }

.pitch, .subject { grid-column: 1; }
main > :global(.report-card) { grid-column: 2; grid-row: 2 / span 2; align-self: center; }
h1 { margin-bottom: 0.2rem; font-size: clamp(2.1rem, 4vw, 2.8rem); line-height: 1.1; }

.subject { display: grid; gap: 0.8rem; align-content: start; }
.subject .row { align-items: stretch; margin-top: 0.2rem; }
.subject .seal { flex: 1; }

legend {
  margin-bottom: 0.3rem;
  padding: 0;
  color: var(--chalk-faded);
  font-size: 0.75rem;
  font-weight: 400;
  letter-spacing: 0.14em;
  text-transform: uppercase;
}

.zones { --across: 4; }

.thirds { display: flex; gap: 3px; max-width: 4.5rem; margin: 0.3rem auto 0.2rem; }
.thirds i { flex: 1; height: 4px; border-radius: 2px; background: #ffffff2e; }
.thirds .lit { background: currentColor; }

@media (width < 900px) {
  main { grid-template-columns: minmax(0, 1fr); }
  main > :global(.report-card) { grid-area: auto; margin-top: 0.5rem; }
}

@media (width < 560px) {
  .kinds { --across: 2; }
  label b { font-size: 0.95rem; }
}
