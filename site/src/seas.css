.seas { display: grid; grid-template-columns: repeat(4, minmax(0, 1fr)); gap: 0; border-color: var(--line); }

.seas :global([role="tab"]) {
  display: flex;
  flex-wrap: wrap;
  align-content: start;
  align-items: baseline;
  justify-content: center;
  gap: 0 0.5rem;
  height: auto;
  margin: 0;
  padding: 0.5rem 0.125rem;
  white-space: normal;
}

.title { font: 1.0625rem var(--font-heading); }
small { color: #8fabc0; font-size: 0.75rem; font-weight: 400; }
.record { margin-left: 0.5rem; color: #f3efe2; white-space: nowrap; }
.voyage { display: grid; grid-template-columns: minmax(0, 1fr); gap: 0.75rem; margin: 0; padding: 0; }

@media (max-width: 60rem) {
  .title, small { width: 100%; }
}

@media (max-width: 40rem) {
  .title { font-size: 0.8125rem; }
  .record { display: block; margin: 0; }
}
