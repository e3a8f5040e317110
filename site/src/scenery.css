.island {
  position: absolute;
  top: 90%;
  display: grid;
  place-items: center;
  width: clamp(11rem, min(30cqw, 110cqh), 24rem);
  translate: -50% -50%;
  pointer-events: none;
}

.northern { top: 10%; }
svg, span { grid-area: 1 / 1; }
svg { width: 100%; overflow: visible; }
.shallows { fill: var(--shallows); fill-opacity: 0.055; stroke: var(--shallows); stroke-opacity: 0.2; stroke-width: 0.6; }
.land { fill: var(--land); stroke: var(--shore); stroke-width: 1; stroke-linejoin: round; }
.hills { fill: var(--shore); opacity: 0.14; }

span {
  z-index: 1;
  color: #f3efe2;
  font: italic clamp(0.6875rem, 1.4cqw, 1rem) var(--font-heading);
  text-shadow: 0 0 4px var(--abyss), 0 1px 2px var(--abyss);
  white-space: nowrap;
}
