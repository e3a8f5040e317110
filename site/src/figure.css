.figure { display: block; width: 100%; overflow: visible; }
.throat { fill: #fff; opacity: 0.45; }
.pleats { fill: none; stroke: var(--abyss); stroke-width: 0.7; stroke-linecap: round; opacity: 0.4; }
.shade { fill: var(--abyss); opacity: 0.25; }
.eye { fill: var(--abyss); }

.ring {
  fill: none;
  stroke: currentColor;
  stroke-width: 1.5;
  opacity: 0.5;
  pointer-events: none;
  transform-box: fill-box;
  transform-origin: center;
}

@media (prefers-reduced-motion: no-preference) {
  .swimmer { animation: swim 3.6s ease-in-out infinite alternate; }
  .ring { opacity: 0; animation: spread 1.8s ease-out infinite; }
}

@keyframes swim {
  from { transform: translateY(-1.5px) rotate(-2deg); }
  to { transform: translateY(1.5px) rotate(2deg); }
}

@keyframes spread {
  from { opacity: 0.9; transform: scale(0.25); }
  to { opacity: 0; transform: scale(1.3); }
}
