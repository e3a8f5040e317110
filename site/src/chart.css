.chart {
  --grid: rgb(160 210 240 / 0.06);
  /* The chart takes the height that the rest of the page leaves. */
  --rest: 39rem;
  position: relative;
  height: clamp(14.5rem, min(100dvh - var(--rest), 36vw), 27rem);
  overflow: hidden;
  border: 1px solid var(--line);
  border-radius: 1rem;
  background:
    linear-gradient(var(--grid) 1px, transparent 0) center / 5rem 5rem,
    linear-gradient(90deg, var(--grid) 1px, transparent 0) center / 5rem 5rem,
    radial-gradient(120% 130% at 30% 40%, var(--water), #051627);
  container-type: size;
  isolation: isolate;
  user-select: none;
}

.sea-lagoon { --water: #0b4a5c; --shallows: #5fe6d8; --land: #2c5f52; --shore: #e6d9a8; }
.sea-strait { --water: #0e403f; --shallows: #8fd68a; --land: #34492e; --shore: #b9c98f; }
.sea-deep { --rest: 42rem; --water: #10295a; --shallows: #6f9dff; --land: #33344f; --shore: #b0a8d0; }
.sea-ice { --rest: 44rem; --water: #1b3d57; --shallows: #cdeeff; --land: #5b7f99; --shore: #f0faff; }

.route { position: absolute; inset: 0; width: 100%; height: 100%; }

.route path {
  fill: none;
  color: #cfe9f5;
  stroke: currentColor;
  stroke-width: 2.5;
  stroke-dasharray: 0 9;
  stroke-linecap: round;
  opacity: 0.6;
  vector-effect: non-scaling-stroke;
}

.revealed { height: 13.5rem; }
.revealed .route path { stroke-width: 4; opacity: 0.9; }
.revealed .token { max-width: 5.5rem; }

.stop, .token { position: absolute; translate: -50% -50%; }

.stop {
  display: grid;
  place-items: center;
  width: clamp(2.25rem, 5cqw, 3.5rem);
  aspect-ratio: 1;
  border: 1.5px dashed #9cc4d8;
  border-radius: 50%;
  background: var(--panel);
  color: #cfe9f5;
  font: clamp(1rem, 2cqw, 1.5rem) var(--font-heading);
  transition: opacity 0.3s, scale 0.2s;
}

.stop.taken { opacity: 0; }
.stop.target { border: 2px solid #fff; background: rgb(255 255 255 / 0.15); opacity: 1; scale: 1.5; }
.token { z-index: 2; width: clamp(3.75rem, min(11cqw, 42cqh), 8.25rem); }

.name {
  position: absolute;
  top: 96%;
  left: 50%;
  padding: 0 0.5em;
  border-radius: 1em;
  background: rgb(4 17 31 / 0.7);
  font-size: clamp(0.6875rem, 1.2cqw, 0.875rem);
  white-space: nowrap;
  translate: -50%;
}

.name b { margin-right: 0.4em; color: #fff; }

@media (prefers-reduced-motion: no-preference) {
  /* The dots flow only long enough to show the way, since the browser has to repaint them. */
  .route path { animation: flow 1.2s linear 10; }
  .token { animation: arrive 0.5s ease-out; transition: left 0.8s ease-in-out, top 0.8s ease-in-out; }
}

@keyframes flow { to { stroke-dashoffset: -9; } }
@keyframes arrive { from { opacity: 0; translate: -90% -30%; } }
