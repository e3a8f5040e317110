.help { flex: none; }
.guide { width: min(40rem, 100vw - 1.25rem); max-width: none; padding-bottom: 0; border: 1px solid var(--line); background: var(--panel); }
h2 { outline: none; font-size: 1.5rem; }
h3 { margin: 1.125rem 0 0.5rem; font-size: 1.0625rem; }
p { margin: 0.625rem 0 0; color: #c5d8e6; }


/* The way out stays in sight while a small screen scrolls the rest. */
footer { position: sticky; bottom: 0; margin: 1rem 0 0; padding: 0.75rem 0; border-top: 1px solid var(--line); background: var(--panel); }

.lessons { display: grid; grid-template-columns: repeat(auto-fit, minmax(11rem, 1fr)); gap: 0.5rem; }
.lessons button { align-items: start; justify-content: start; height: auto; padding: 0.625rem; text-align: left; white-space: normal; }
.lessons button > :global(svg) { margin-top: 0.15em; }
small { display: block; color: #a9c3d6; font-weight: 400; }
.moans { display: flex; flex-wrap: wrap; gap: 0.5rem; }
.playing { box-shadow: inset 0 0 0 1.5px var(--primary); }
