.pod { display: flex; flex-direction: column; gap: 0.75rem; }

/* The check of the route goes under the chart, unless its lines would push the cards far down. */
@media (width > 45rem) {
  .pod { flex-direction: column-reverse; gap: 0.25rem; margin-top: -0.5rem; }
}

.singers {
  display: grid;
  grid-template-columns: repeat(auto-fit, minmax(9.5rem, 1fr));
  gap: 0.625rem;
  margin: 0;
  padding: 0;
  list-style: none;
}

/* Where the cards need two rows, these keep one card from being left alone on the second. */
@media (40rem < width <= 74rem) {
  .singers:has(> :nth-child(7)) { grid-template-columns: repeat(4, 1fr); }
}

@media (40rem < width <= 64rem) {
  .singers:has(> :nth-child(6):last-child) { grid-template-columns: repeat(3, 1fr); }
}

@media (40rem < width <= 54rem) {
  .singers:has(> :nth-child(5):last-child) { grid-template-columns: repeat(3, 1fr); }
}

.singer {
  display: grid;
  grid-template-columns: min(4.25rem, 36%) minmax(0, 1fr);
  align-content: start;
  align-items: center;
  gap: 0 0.5rem;
  margin: 0;
  padding: 0.75rem;
  border: 1px solid var(--line);
  border-radius: 0.875rem;
  background: var(--panel);
  transition: border-color 0.3s, box-shadow 0.3s;
}

.singer.singing {
  border-color: var(--whale);
  box-shadow: 0 0 1.75rem -0.5rem var(--whale);
}

.portrait { grid-row: 1 / 3; }
h2 { margin: 0; color: var(--whale); font-size: 1.125rem; line-height: 1.3; white-space: nowrap; }

.listens {
  display: flex;
  flex-wrap: wrap;
  grid-area: 2 / 2;
  align-items: center;
  gap: 0 0.4rem;
  margin: 0;
  color: var(--muted-foreground);
  font-size: 0.8125rem;
  white-space: nowrap;
}

.pips { display: flex; gap: 2px; }
.pips i { width: 7px; height: 7px; border: 1px solid var(--whale); border-radius: 50%; background: var(--whale); }
.pips .spent { background: none; opacity: 0.5; }

.listen {
  grid-column: 1 / -1;
  margin-top: 0.625rem;
  border-color: color-mix(in srgb, var(--whale) 45%, transparent);
  background: color-mix(in srgb, var(--whale) 14%, transparent);
  color: var(--whale);
}

.listen[aria-disabled="true"] { opacity: 0.55; cursor: not-allowed; }
:where(.singer:not(.singing)) .listen[aria-disabled="false"]:hover { background: color-mix(in srgb, var(--whale) 28%, transparent); }
.singing .listen { opacity: 1; cursor: not-allowed; }
.listen.first, .listen.first:hover { background: var(--whale); color: var(--abyss); }

.note {
  grid-column: 1 / -1;
  height: 3.25rem;
  min-height: 0;
  margin-top: 0.5rem;
  padding: 0.375rem 0.5rem;
  border-color: var(--line);
  background: rgb(4 17 31 / 0.55);
  font-size: 0.875rem;
  line-height: 1.3;
  resize: none;
}

/* A phone zooms in on a field whose text is any smaller. */
@media (pointer: coarse) {
  .note { font-size: 1rem; line-height: 1.15; }
}

.stops, .origin { grid-column: 1 / -1; margin: 0.5rem 0 0; }
.origin { color: var(--muted-foreground); font-size: 0.8125rem; line-height: 2rem; text-align: center; }
.stops { display: flex; flex-wrap: wrap; gap: 3px; container-type: inline-size; }
.stops span { display: none; }

@container (min-width: 14rem) {
  .stops:not(:has(> :nth-child(4))) span { display: inline; }
}

/* Six in a row would be too narrow to press. */
.stops:has(> :nth-child(6)) button { flex-basis: 30%; height: 1.75rem; }

.stops button {
  flex: 1;
  min-width: 0;
  height: 2rem;
  gap: 0.25em;
  padding: 0;
  border: 1px dashed #4a6f8a;
  border-radius: 1rem;
  background: none;
  box-shadow: none;
}

.stops button:hover { border-color: var(--whale); }
.stops .taken { border: 1px solid var(--line); color: #7f9bb0; }
.stops [aria-pressed="true"] { border-color: var(--whale); background: var(--whale); color: var(--abyss); font-weight: 700; }
