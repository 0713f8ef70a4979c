.classroom { display: block; width: 100%; height: auto; min-height: 6.2rem; aspect-ratio: 900 / 190; }

.chalked {
  fill: var(--chalk);
  font-size: 23px;
  font-style: italic;
  text-anchor: middle;
}

.beam { opacity: 0.25; animation: sweep 4s ease-in-out infinite alternate; }
.bobbing { animation: bob 2.4s ease-in-out infinite alternate; }

@keyframes sweep {
  to { opacity: 0; }
}

@keyframes bob {
  to { transform: translateY(3px); }
}
