.blind-spots { display: grid; gap: 0.7rem; }
.outlook { font-style: italic; }
.key { color: var(--faded-ink); font-size: 0.85rem; }

svg {
  width: 100%;
  max-width: 30rem;
  height: auto;
  margin-inline: auto;
  font-family: var(--printed);
  font-size: 15px;
}

text { fill: var(--ink); text-anchor: middle; dominant-baseline: central; }
.label { text-anchor: end; }
.heading { fill: var(--faded-ink); font-style: italic; }
.odds { font-weight: 700; }

.cell rect { fill: #ece4cd; }
.cell.clear rect { fill: var(--caught-wash); }
.cell rect.heat { fill: #ee7f6c; }
