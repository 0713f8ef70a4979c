main { flex: 1; }
.covered { visibility: hidden; }

.word {
  width: auto;
  min-height: 0;
  border-radius: 0.2em;
  color: inherit;
  font: inherit;
  cursor: pointer;
  touch-action: manipulation;
}

.word:hover { background: none; }
.word:focus-visible { outline: 2px solid var(--herring); outline-offset: -1px; }

@media (hover: hover) {
  .word:hover span { background: #e9c96a66; box-shadow: 0 0 0 0.12em #e9c96a66; }
}

/* A mark is a loop of red pencil, which stays clear of the word's comma. */
.word[aria-pressed="true"] span::after {
  content: "";
  position: absolute;
  inset: -0.14em -0.34em -0.18em;
  border: 2px solid var(--wax);
  border-radius: 55% 45% 50% 48% / 60% 52% 58% 46%;
  rotate: -2deg;
  pointer-events: none;
  animation: circle 0.18s ease-out;
}

@keyframes circle {
  from { clip-path: inset(0 100% 0 0); }
  to { clip-path: inset(0); }
}

footer {
  position: sticky;
  bottom: 0;
  display: flex;
  gap: 1rem;
  align-items: center;
  justify-content: space-between;
  padding: 0.75rem var(--gutter);
  background: var(--baize-dark);
  box-shadow: 0 -1px 0 #ffffff1a;
}

footer p { color: var(--chalk-faded); }
footer button { flex: none; min-width: 16rem; }

@media (width < 760px) {
  footer { flex-direction: column; gap: 0.4rem; align-items: stretch; padding-top: 0.5rem; }
  footer p { font-size: 0.8rem; text-align: center; }
}
