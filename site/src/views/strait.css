.strait { display: block; width: 100%; height: auto; min-height: 6.5rem; aspect-ratio: 4; }

.fair { --sky: #bfe0e0; --glow: #dcebd9; --sea: #3f8f9b; --cloud: #fffaf0; }
.overcast { --sky: #a3b3ba; --glow: #c4c8bf; --sea: #427583; --cloud: #dcdedb; }
.stormy { --sky: #575d75; --glow: #8a7480; --sea: #46657a; --cloud: #383c50; }

.sky { fill: var(--sky); }
.glow { fill: var(--glow); }
.sea { fill: var(--sea); }
.sun { fill: #f7d777; }
.clouds { fill: var(--cloud); }
.ripple { fill: none; stroke: #fff; stroke-linecap: round; stroke-width: 1.5; opacity: 0.25; }
.fair .gathering, .stormy .sun { display: none; }

.bobbing { animation: bob 2.4s ease-in-out infinite alternate; }
.fair .crossing { animation: cross 40s linear -10s infinite; }
.stormy .crossing { transform: translateY(4px) rotate(-32deg); }

@keyframes bob {
  from { transform: rotate(-2deg); }
  to { transform: translateY(1.5px) rotate(2deg); }
}

@keyframes cross {
  0%, 100% { transform: translateX(-150px) scaleX(1); }
  48% { transform: translateX(150px) scaleX(1); }
  50% { transform: translateX(150px) scaleX(-1); }
  98% { transform: translateX(-150px) scaleX(-1); }
}
