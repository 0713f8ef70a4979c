.newspaper { padding-top: 0.7rem; background: #ece7da; font-family: var(--printed); }

header {
  display: flex;
  gap: 1rem;
  align-items: baseline;
  justify-content: space-between;
  margin-bottom: 0.7rem;
  border-bottom: 4px double;
}

header span {
  font-size: 0.75rem;
  letter-spacing: 0.1em;
  text-transform: uppercase;
  white-space: nowrap;
}

h2 {
  font-family: inherit;
  font-size: clamp(1.3rem, 3vw, 2.1rem);
  font-variant: small-caps;
  font-weight: 700;
}

article { padding-top: 0.7rem; }
article + article { margin-top: 0.7rem; border-top: 1px solid #23201a55; }
article p { line-height: 1.3; }

h3 {
  margin-bottom: 0.2rem;
  font-family: inherit;
  font-size: 1.4rem;
  font-weight: 700;
  line-height: 1.1;
}

article:first-child h3 { font-size: clamp(1.4rem, 2.4vw, 1.8rem); }

.quiet { text-align: center; }
.incident { display: flex; flex-wrap: wrap; gap: 0.5rem 1.4rem; align-items: start; }
.incident > div { flex: 3 1 20rem; }

figure { flex: 1 1 16rem; }

figcaption {
  margin: 0 0 0.2rem;
  color: var(--faded-ink);
  font-size: 0.72rem;
  letter-spacing: 0.08em;
  text-transform: uppercase;
}

.excerpt { padding: 0.25rem 0.5rem; border-left: 3px solid; background: var(--printed-paper); }
.excerpt.left { border-color: var(--bleat); font-family: var(--typed); font-size: 0.88rem; }
.excerpt.right { margin-top: 2px; border-color: var(--herring); }

mark { padding: 0; background: #e6dfc9; color: inherit; }
mark.at-fault { background: var(--missed-wash); }

@media (width < 760px) {
  header { justify-content: center; }
  header span { display: none; }
}
