.caught { --tone: var(--approved); --wash: var(--caught-wash); }
.missed { --tone: var(--wax); --wash: var(--missed-wash); }
.false-alarm { --tone: var(--caution); --wash: #f7e1a0; }

.word:is(.caught, .missed, .false-alarm) > span {
  border-radius: 0.1em;
  background: var(--wash);
  box-shadow: 0 0 0 0.1em var(--wash);
}

.word.marked > span {
  text-decoration: underline 2px var(--tone, var(--approved));
  text-underline-offset: 0.25em;
}

/* A proofreader's caret shows where a word was left out. */
.after-gap > span::before {
  content: "";
  position: absolute;
  bottom: -0.15em;
  left: calc(-1 * var(--space) - 0.25em);
  width: 0.5em;
  height: 0.45em;
  background: var(--wax);
  clip-path: polygon(50% 0, 100% 100%, 50% 60%, 0 100%);
}

.notes {
  display: grid;
  gap: 0.2rem;
  padding: 0;
  font-family: var(--font-sans);
  font-size: 0.9rem;
  list-style: none;
}

.notes li { margin: 0; padding-left: 0.5rem; border-left: 3px solid; color: var(--tone); }
.notes li:first-child { margin-top: 0.4rem; }
