.prompt {
  position: sticky;
  bottom: 0.5rem;
  z-index: 5;
  display: flex;
  align-items: center;
  gap: 0.5rem;
  min-height: 3.5rem;
  padding: 0.5rem 0.5rem 0.5rem 1rem;
  border: 1px solid var(--line);
  border-radius: 0.875rem;
  background: #0d2740;
  box-shadow: 0 0 1.5rem var(--abyss);
}

p { flex: 1; margin: 0; line-height: 1.35; }
button { flex: none; }

/* Nothing moves when it's pressed: it's as wide for Pause as for Go on, and it undoes the page's
   scroll padding, which would try to scroll it clear of this bar. */
.pause { min-width: 6.5em; scroll-margin-bottom: -5.5rem; }

@media (max-width: 40rem) {
  p { font-size: 0.875rem; }
}

/* A listen has three buttons, which have to leave room for its words. Reveal keeps its size, so that
   it doesn't grow under a finger that's on its way to Hush when the song ends. */
@media (max-width: 28rem) {
  .prompt:has(.pause) { gap: 0.375rem; padding-left: 0.75rem; }
  .prompt:has(.pause) button:not(.primary) { padding-inline: 0.5rem; }
  .prompt:has(.pause) :global(svg) { display: none; }
  .pause { min-width: 4.25em; }
}
