.reveal { overflow: hidden; border: 1px solid var(--line); border-radius: 1rem; background: var(--panel); }

header {
  display: flex;
  flex-wrap: wrap;
  align-items: center;
  justify-content: space-between;
  gap: 0.5rem 1.5rem;
  padding: 0.75rem 1rem;
}

h2 { margin: 0; outline: none; color: #f3efe2; font-size: 1.5rem; }
header p { margin: 0; color: #a9c3d6; font-size: 0.875rem; }
.next { display: flex; flex-wrap: wrap; gap: 0.5rem; }
ol { margin: 0; padding: 0; list-style: none; }

.version {
  display: grid;
  grid-template-columns: 10rem minmax(0, 1fr) 19rem;
  gap: 0 0.75rem;
  margin: 0;
  padding: 0 1rem;
  scroll-margin-top: 8rem;
  box-shadow: inset 0 1px rgb(160 210 240 / 0.09);
}

.who { display: grid; grid-template-columns: 2.25rem auto; align-content: center; align-items: center; gap: 0 0.625rem; }
.sing { grid-row: 1 / 3; width: 2.25rem; height: 2.25rem; border-radius: 50%; }

.version button {
  flex: none;
  border-color: color-mix(in srgb, var(--whale) 45%, transparent);
  background: color-mix(in srgb, var(--whale) 14%, transparent);
  color: var(--whale);
}

.version button:hover { background: color-mix(in srgb, var(--whale) 28%, transparent); }
h3 { margin: 0; color: var(--whale); font-size: 1.125rem; line-height: 1.25; }

.guess { display: flex; align-items: center; gap: 0.2rem; margin: 0; color: #a9c3d6; font-size: 0.8125rem; white-space: nowrap; }
.right { color: var(--right); }
.wrong { color: var(--wrong); }

.what { display: flex; align-items: center; justify-content: space-between; gap: 0.625rem; }
.what p { margin: 0; font-size: 0.875rem; line-height: 1.3; }

.hearing { display: flex; grid-column: 2 / -1; align-items: center; gap: 0.625rem; padding: 0.125rem 0 0.375rem; }
.hearing p { margin: 0; font-size: 0.875rem; line-height: 1.3; }

/* A note has a line to itself, so that however long it is, its ribbon keeps its size and place. */
.note { display: flex; grid-column: 2 / -1; align-items: baseline; gap: 0.625rem; padding: 0.25rem 0 0.5rem; }
h4 { flex: none; margin: 0; color: var(--whale); font-size: 0.8125rem; font-weight: 500; }
.note p { min-width: 0; margin: 0; font-size: 0.875rem; line-height: 1.3; white-space: pre-wrap; overflow-wrap: anywhere; }

@media (max-width: 60rem) {
  .version { grid-template-columns: auto minmax(0, 1fr); padding: 0.625rem 0.5rem 0.375rem; row-gap: 0.375rem; }
  .who { grid-template-columns: 2.5rem 6rem; column-gap: 0.375rem; }
  .what { grid-area: 1 / 2; }
  .what p, .hearing p { font-size: 0.8125rem; }
  .version > :global(.ribbon) { grid-column: 1 / -1; min-height: 3.5rem; }
  .hearing { justify-content: space-between; }
  .note, .hearing { grid-column: 1 / -1; padding: 0 0 0.25rem; }
}

/* Beside the name, a change's sentence would have room for only a word or two on each line. */
@media (max-width: 34rem) {
  .what { grid-area: 2 / 1 / auto / -1; }
}
