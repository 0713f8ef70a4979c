/* A short draft's sheets are stretched to look like pages, within the room between the bars. */
.sheets {
  --bars: calc(var(--top-bar-room) + var(--bottom-bar-height));
  --room-for-sheets: calc(100dvh - var(--bars) - var(--page-head) - var(--page-foot));
  display: grid;
  grid-template-columns: 1fr 1fr;
  grid-template-rows: repeat(var(--rows), auto) 1fr;
  min-width: min-content;
  min-height: min(var(--room-for-sheets), var(--sheet-height, 32rem));
  column-gap: var(--paper-gap);
  color: var(--ink);
}

.sheet {
  display: grid;
  grid-row: 1 / -1;
  grid-template-rows: subgrid;
  padding: 1rem clamp(1rem, 3.2vw, 2.5rem) var(--sheet-foot);
  background: var(--sheet);
  box-shadow: var(--lift);
}

.sheet.left { --sheet: var(--typed-paper); --nation: var(--bleat-light); font-family: var(--typed); }
.sheet.right { --sheet: var(--printed-paper); --nation: var(--herring-light); font-family: var(--printed); }

h2 {
  padding-bottom: 0.55rem;
  font: inherit;
  font-size: 1.05rem;
  font-weight: 700;
  letter-spacing: 0.12em;
  text-transform: uppercase;
}

h2 small { margin-right: 0.6em; color: inherit; font-size: 0.7rem; font-weight: 400; }
.left h2 { border-bottom: 2px dashed; color: var(--bleat); }
.right h2 { border-bottom: 3px double; color: var(--herring); text-align: center; }

.passage { padding-top: calc(3.2rem / var(--rows)); }

h3 {
  color: var(--faded-ink);
  font: inherit;
  font-size: 0.75rem;
  letter-spacing: 0.14em;
  text-transform: uppercase;
}

h3 span { display: none; }
.right h3 { text-align: center; }

.signature {
  position: relative;
  grid-row: -2;
  align-self: end;
  justify-self: end;
  width: min(14rem, 100%);
  min-height: var(--least-signature-height);
  margin-top: var(--signature-gap);
  border-top: 1px solid var(--ruling);
  color: var(--faded-ink);
  font-size: 0.75rem;
  font-style: italic;
  text-align: right;
}

.signature svg {
  position: absolute;
  right: 100%;
  bottom: -0.3rem;
  width: 3rem;
  margin-right: 0.6rem;
  rotate: -8deg;
}

.signature circle { fill: var(--nation); stroke: var(--nation); }

/* The browser raises this type to any minimum that the player has set. That shows in `lh`, though
   not in `em`, and the sheet grows to hold a line of that size. */
.measure {
  container-type: inline-size;
  min-width: calc(var(--ems) * 1lh);
  font-size: 1px;
  line-height: 1;
}

/* The line breaker knows the widths of Courier and Times, so another face is scaled to match. */
.lines { font-size: min(100cqw / var(--ems), 1.5rem); }

.lines.left {
  font-family: var(--typed);
  font-size-adjust: ch-width 0.6;
  line-height: 1.55;
  --space: 0.3em;
}

.lines.right {
  font-family: var(--printed);
  font-size-adjust: ch-width 0.5;
  line-height: 1.38;
  --space: 0.13em;
}

.line { display: flex; margin-inline: calc(-1 * var(--space)); white-space: nowrap; }

/* A word owns half of each space beside it, so a click in a gap still lands on a word. */
.line > :global(*) { display: block; flex: none; padding: 0 var(--space); text-align: center; }
.line > :global(*) > :global(span) { position: relative; }

.justified:not(:last-child) > :global(*) { flex-grow: 2; }
.justified:not(:last-child) > :global(:first-child) { flex-grow: 1; text-align: left; }
.justified:not(:last-child) > :global(:last-child) { flex-grow: 1; text-align: right; }

@media (width < 1100px) {
  h2 small { display: block; margin: 0; }
}

@media (width < 760px) {
  .sheets { display: flex; flex-direction: column; max-width: 32rem; margin-inline: auto; }
  .sheet { display: contents; }
  h2, .signature { display: none; }
  h3 span { display: inline; }
  .passage { padding: 0.6rem 1rem 0.7rem; background: var(--sheet); box-shadow: var(--lift); }
  .left h3 { color: var(--bleat); }
  .right h3 { color: var(--herring); }
  .right .passage { margin-bottom: 1rem; border-top: 1px solid #d8ceb4; }
  .lines.left { line-height: 1.8; }
  .lines.right { line-height: 1.62; }
}
