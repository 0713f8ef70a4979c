main { display: grid; grid-template-columns: 1.1fr 1fr; gap: 1rem 3rem; align-content: start; }

h1 {
  margin-bottom: 0.4rem;
  font-size: clamp(2.1rem, 5vw, 3.7rem);
  line-height: 1.1;
  white-space: nowrap;
}

h1 span { color: var(--red-chalk); }
.pitch p { font-size: 1.1rem; }

main > :global(.specimen) { grid-area: 2 / 2 / 4; align-content: center; }

.start { display: grid; gap: 0.8rem; align-content: start; }
.start .seal { flex: 1; }
.start .row { align-items: stretch; }

dl {
  display: grid;
  grid-column: 1 / -1;
  grid-template-columns: repeat(auto-fit, minmax(13rem, 1fr));
  gap: 1rem 2rem;
  padding-top: 1rem;
  border-top: 1px solid #ffffff26;
}

dl div { display: block; }
dt { color: var(--brass); font-size: 1.05rem; font-weight: 700; }
dd { color: var(--chalk-faded); font-size: 0.95rem; }

@media (width < 1100px) {
  .start .seal { flex-basis: 100%; }
  .start .row > :global(.chalk) { flex: 1; }
}

@media (width < 760px) {
  main { grid-template-columns: minmax(0, 1fr); }
  main > :global(.specimen) { grid-area: auto; }
  .pitch p { font-size: 1rem; }
}
