.ribbon { display: flex; min-height: 4.25rem; scroll-margin-top: 0.5rem; }
.phrase { position: relative; flex-basis: 0; min-width: 0; height: auto; padding: 0; border-radius: 0.5rem; cursor: pointer; }
.phrase:hover { background: rgb(255 255 255 / 0.05); }
.phrase.playing { background: rgb(255 255 255 / 0.08); box-shadow: inset 0 0 0 1px rgb(255 255 255 / 0.45); }
svg { position: absolute; inset: 0; width: 100%; height: 100%; }
line, path { vector-effect: non-scaling-stroke; }

.thread { stroke: #9cc4d8; stroke-opacity: 0.22; }
.band { opacity: 0.1; }
.band.new { opacity: 0.24; }

.mark { color: #b9cfdd; }
.moan { fill: currentColor; stroke: currentColor; stroke-linejoin: round; }
.click { stroke: currentColor; stroke-width: 3.5; stroke-linecap: round; }
.dropped .click { stroke-width: 2; stroke-dasharray: 0 5; }

.sounding { filter: drop-shadow(0 0 5px currentColor); }
.sounding * { fill: #fff; stroke: #fff; }
