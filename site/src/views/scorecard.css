.scorecard { display: flex; flex-direction: column; gap: 0.9rem; }

.stamp {
  align-self: center;
  margin-block: 0.4rem 0.2rem;
  padding: 0.25em 0.55em 0.15em;
  border: 5px double;
  border-radius: 6px;
  color: var(--wax);
  font-family: var(--typed);
  font-size: 1.5rem;
  font-weight: 700;
  text-transform: uppercase;
  white-space: nowrap;
  rotate: -4deg;
  animation: thump 0.3s cubic-bezier(0.5, 0, 0.9, 0.6);
}

.stamp.flawless { color: var(--approved); }

@keyframes thump {
  from { opacity: 0; scale: 1.35; }
}

.remark { font-style: italic; text-align: center; text-wrap: balance; }

dl { display: block; }

dl div {
  display: flex;
  justify-content: space-between;
  padding-block: 0.15rem;
  border-bottom: 1px dotted var(--ruling);
}

dt, dd { margin: 0; color: inherit; font: inherit; font-variant-numeric: lining-nums tabular-nums; }
dl .total { border-bottom: 3px double; font-size: 1.15rem; font-weight: 700; }
