main { flex: 1; }
.exercise { align-content: center; }
.covered { visibility: hidden; }

/* The button comes after the last article, so nobody signs with a line still out of sight. To stay
   in sight, its bar may ride up the rail, which is no longer than what follows the last line: the
   signatures and the margins, and in an exercise the tutor. */
.rail {
  --signatures: calc(var(--signature-gap) + var(--least-signature-height) + var(--sheet-foot));
  --tutor: 0rem;
  --rise: calc(var(--signatures) + var(--tutor) + var(--page-foot));
  margin-top: calc(-1 * var(--rise));
  pointer-events: none;
}

.exercise + .rail { --tutor: calc(var(--tutor-gap) + var(--least-portrait-size)); }
.rail::before { content: ""; display: block; height: var(--rise); }

footer {
  position: sticky;
  bottom: 0;
  display: flex;
  gap: 1rem;
  align-items: center;
  justify-content: space-between;
  padding: var(--bottom-bar-padding) var(--gutter);
  background: var(--baize-dark);
  box-shadow: 0 -1px 0 #ffffff1a;
  pointer-events: auto;
}

footer p { display: grid; color: var(--chalk-faded); }
.keys { font-size: 0.8rem; }

/* The bar always has room for either advice and for the button's longest label. Otherwise a mark
   could change its height, and move the page. */
.advice { grid-area: 1 / 1; align-self: center; }
footer button { flex: none; min-width: calc(23ch + 4.5rem); }

@media (hover: none), (width < 760px) {
  .keys { display: none; }
}

@media (width < 760px) {
  footer {
    position: static;
    flex-direction: column;
    gap: 0.4rem;
    align-items: stretch;
    padding-top: 0.5rem;
  }

  footer p { font-size: 0.8rem; text-align: center; }
  footer button { min-width: 0; }
  .exercise { align-content: start; }
}
