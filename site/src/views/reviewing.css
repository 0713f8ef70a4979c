.unexpected { pointer-events: none; }

.report {
  display: grid;
  grid-template-columns: 20rem minmax(0, 1fr);
  gap: var(--paper-gap);
  align-items: start;
}

.stack > :global(button) { align-self: center; justify-self: center; }
.onward { display: flex; margin: 1.2rem 0 0 auto; }
.stack { --gap: 0.7rem; }
.outlook { font-style: italic; text-align: center; text-wrap: balance; }

h2 {
  margin-block: 1.4rem 0.6rem;
  color: var(--chalk-faded);
  font-size: 1.1rem;
  font-style: italic;
  font-weight: 400;
}

@media (width < 760px) {
  .report { grid-template-columns: minmax(0, 1fr); }
}
