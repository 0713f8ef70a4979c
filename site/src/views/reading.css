main { flex: 1; }
.exercise { align-content: center; }
.covered { visibility: hidden; }

footer {
  position: sticky;
  bottom: 0;
  display: flex;
  gap: 1rem;
  align-items: center;
  justify-content: space-between;
  padding: 0.75rem var(--gutter);
  background: var(--baize-dark);
  box-shadow: 0 -1px 0 #ffffff1a;
}

footer p { display: grid; color: var(--chalk-faded); }
.keys { font-size: 0.8rem; }

/* The bar always has room for either advice, or a mark would change its height and move the page. */
.advice { grid-area: 1 / 1; align-self: center; }

footer button { flex: none; min-width: 16rem; }

@media (hover: none), (width < 760px) {
  .keys { display: none; }
}

@media (width < 760px) {
  /* The button comes after the last article, so nobody signs with one still out of sight. */

  footer {
    position: static;
    flex-direction: column;
    gap: 0.4rem;
    align-items: stretch;
    padding-top: 0.5rem;
  }

  footer p { font-size: 0.8rem; text-align: center; }
  .exercise { align-content: start; }
}
