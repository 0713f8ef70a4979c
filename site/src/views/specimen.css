.specimen { display: grid; gap: 0.6rem; width: 100%; max-width: 29rem; margin-inline: auto; }

.slip { padding: 0.6rem 1.3rem 0.8rem; box-shadow: var(--lift); color: var(--ink); }
.slip.left { background: var(--typed-paper); rotate: -1.2deg; }
.slip.right { background: var(--printed-paper); rotate: 0.8deg; }

h2 { font-size: 0.75rem; font-weight: 400; letter-spacing: 0.14em; text-transform: uppercase; }
.left h2 { color: var(--bleat); font-family: var(--typed); }
.right h2 { color: var(--herring); font-family: var(--printed); }

p {
  display: grid;
  min-height: 3em;
  margin-top: 0.3rem;
  font-style: italic;
  text-align: center;
  text-wrap: balance;
}

/* There's always room for the longest reply, so that picking a word doesn't move the page. */
p span { grid-area: 1 / 1; }
p span:not(.said) { visibility: hidden; }
.found { color: var(--brass); font-weight: 700; }
