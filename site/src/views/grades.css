.report-card {
  display: grid;
  gap: 0.4rem;
  outline: 3px double var(--ruling);
  outline-offset: -0.55rem;
  text-align: center;
}

h2 {
  color: var(--herring);
  font-family: var(--printed);
  font-size: 1.15rem;
  letter-spacing: 0.16em;
  text-transform: uppercase;
}

.subject-name { font-style: italic; }
.key { color: var(--faded-ink); font-size: 0.85rem; text-wrap: balance; }

svg { width: 100%; max-width: 27rem; height: auto; margin-inline: auto; font-family: var(--printed); }
text { dominant-baseline: central; }

.axis { fill: var(--faded-ink); font-size: 13px; text-anchor: end; }
.rule { stroke: #ddd3b8; }
.rule.base { stroke: var(--ink); }
.blank { fill: none; stroke: #cfc4a6; stroke-dasharray: 3 4; }
.bar { fill: var(--herring-light); }
.latest .bar { fill: var(--herring); }

/* A figure has a rim of paper, which keeps a rule from running through it. */
.figure {
  fill: var(--ink);
  stroke: var(--paper);
  stroke-width: 5;
  paint-order: stroke;
  font-size: 20px;
  font-weight: 700;
  text-anchor: middle;
}

.latest .figure { fill: var(--wax); }
