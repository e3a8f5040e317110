.movable { cursor: grab; user-select: none; -webkit-touch-callout: none; }
.lifted { opacity: 0.25; }

.carried {
  position: fixed;
  z-index: 10;
  width: clamp(5rem, 10vw, 8rem);
  filter: drop-shadow(0 0.5rem 0.75rem var(--abyss));
  pointer-events: none;
  translate: -50% -50%;
}
