/* If this grows, keep it within --top-bar-room, in style.css. */
header {
  position: sticky;
  top: 0;
  z-index: 2;
  display: flex;
  gap: clamp(0.5rem, 2vw, 1.4rem);
  align-items: center;
  padding: 0.5rem var(--gutter);
  background: var(--baize-dark);

  /* The second shadow carries the bar on over sheets that are wider than the window. */
  box-shadow: 0 1px 0 #ffffff1a, 90vw 0 var(--baize-dark);
}

.treaty { flex: 1; min-width: 0; }

h1 {
  overflow: hidden;
  font-size: 1.2rem;
  font-style: italic;
  font-weight: 400;
  text-overflow: ellipsis;
  white-space: nowrap;
}

.treaty p {
  display: flex;
  gap: 0.6rem;
  align-items: center;
  color: var(--chalk-faded);
  font-size: 0.85rem;
  white-space: nowrap;
}

.beads { display: flex; gap: 0.25rem; }
.beads i { width: 0.6rem; height: 0.6rem; border: 1px solid #ffffff66; border-radius: 50%; }
.beads .current { border: 2px solid var(--brass); }
.beads .settled { border: 0; background: var(--brass); }
.beads .helped { border-color: var(--brass); background: linear-gradient(90deg, var(--brass) 50%, #0000 0); }
.beads .troubled { border: 0; border-radius: 1px; background: var(--red-chalk); }

.points { color: var(--chalk-faded); white-space: nowrap; }
.points b { color: var(--chalk); font-size: 1.35rem; }

.countdown { display: flex; gap: 0.5rem; align-items: center; color: var(--brass); }
.countdown.urgent { color: var(--pink-chalk); }

.countdown [role="timer"] {
  font-family: var(--printed);
  font-size: 1.7rem;
  font-weight: 700;
  line-height: 1;
}

.countdown svg { width: 2.2rem; }
.dial { fill: none; stroke: currentColor; stroke-width: 2; }
.sweep { fill: none; stroke: currentColor; stroke-width: 15; transform: scaleX(-1) rotate(-90deg); }
.urgent svg { animation: throb 1s infinite; }

@keyframes throb {
  15% { scale: 1.15; }
}

@media (width < 760px) {
  h1 { font-size: 0.95rem; }
  .points { font-size: 0.7rem; line-height: 1.1; text-align: center; }
  .points b { display: block; font-size: 1.1rem; }
  .countdown svg, .leave span { display: none; }
  .leave { padding-inline: 0.6rem; }
  .countdown [role="timer"] { font-size: 1.45rem; }
}
