/* A list moves up just far enough to clear Pause. `make_way` gives it `--pause-top`, without which it
   stays put. `--foot` is a little below where it would have ended, and the available height runs from
   its part to 5px short of the window's edge. */
:global(.floating-panel) { translate: 0 min(0px, var(--pause-top) - var(--foot)); }
:global(.floating-panel[data-side="top"]) { --foot: calc(var(--available-height) + 10px); }
:global(.floating-panel[data-side="bottom"]) { --foot: calc(100dvh - var(--available-height) + 100%); }
