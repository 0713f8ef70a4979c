.word {
  width: auto;
  min-height: 0;
  border-radius: 0.2em;
  color: inherit;
  font: inherit;
  cursor: pointer;
  touch-action: manipulation;
}

.word:hover { background: none; }

/* The halves of a divided word light up together. */
.word:focus-visible,
:global(.line):has(.upper-half:focus-visible) + :global(.line) .lower-half {
  outline: 2px solid var(--herring);
  outline-offset: -1px;
}

@media (hover: hover) {
  .word:hover span,
  :global(.line):has(.upper-half:hover) + :global(.line) .lower-half span,
  :global(.line):has(+ :global(.line) .lower-half:hover) .upper-half span {
    background: #e9c96a66;
    box-shadow: 0 0 0 0.12em #e9c96a66;
  }
}

/* The tutor's run lies in lamplight. A mark on a dimmed word stays as red as it was. */
.word.lit { border-radius: 0; background: #ffdf7e70; }
.word.dimmed { color: #231f1a66; }
.word.dimmed:is(:hover, :focus-visible) { color: #231f1ab3; }

@media (forced-colors: active) {
  .word.dimmed { color: GrayText; }
}

/* A mark is a loop of red pencil, which stays clear of the word's comma. */
.word[aria-pressed="true"] span::after {
  content: "";
  position: absolute;
  inset: -0.14em -0.34em -0.18em;
  border: 2px solid var(--wax);
  border-radius: 55% 45% 50% 48% / 60% 52% 58% 46%;
  rotate: -2deg;
  pointer-events: none;
  animation: circle 0.18s ease-out;
}

@keyframes circle {
  from { clip-path: inset(0 100% 0 0); }
  to { clip-path: inset(0); }
}
