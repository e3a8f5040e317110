/* It borrows some of the card's padding, so that a phrase fits one row of the narrowest card. */
.sketch { display: grid; grid-column: 1 / -1; gap: 3px; margin: 0.375rem -0.375rem 0; }
.heading { display: flex; justify-content: space-between; margin: 0 0.375rem; color: var(--muted-foreground); font-size: 0.8125rem; line-height: 1.25rem; }
.changes { color: var(--whale); font-weight: 600; }

.parts { display: grid; grid-template-columns: 0.625rem minmax(0, 4fr); grid-auto-columns: minmax(0, 3fr); grid-auto-flow: column; align-items: center; gap: 2px; }
.index { color: var(--muted-foreground); font-size: 0.75rem; }

/* A part has the same size whatever it says, so nothing moves under a finger that's sketching. */
.part {
  display: flex;
  flex-wrap: wrap;
  align-content: center;
  align-items: center;
  justify-content: center;
  gap: 0 0.3rem;
  width: auto;
  min-width: 0;
  height: 2rem;
  margin: 0;
  padding: 0 1px;
  border: 1px dashed #4a6f8a;
  border-radius: 0.375rem;
  background: none;
  box-shadow: none;
  color: #8fabc0;
  font-size: 0.75rem;
  font-style: italic;
  font-weight: 400;
  line-height: 1.1;
  text-align: center;
  white-space: normal;
  cursor: pointer;
}

.part::after { content: none; }
.part:hover { border-color: var(--whale); }
.part.set { border: 1px solid var(--whale); background: color-mix(in srgb, var(--whale) 22%, transparent); color: #fff; font-style: normal; }
.twice input { width: 0.8125rem; height: 0.8125rem; margin: 0; }
.twice input:not(:checked) { background: none; }

@media (pointer: coarse) {
  .part { height: 2.75rem; }
}
