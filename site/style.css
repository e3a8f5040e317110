@import "stet/look";

@palette { color: #5fd0e0; gray: cool }

:root {
  --abyss: #04111f;
  --panel: #0a1e33;
  --line: #1c3a55;
  --right: #7fe3b0;
  --wrong: #ff9d8f;
  --radius: 0.6rem;
  --font-size: 0.9375rem;
  --font-heading: "Iowan Old Style", "Palatino Linotype", Palatino, Georgia, serif;
}

/* The look's grays are replaced by the colors of deep water. */
main {
  --popover: var(--panel);
  --secondary: #173751;
  --accent: #1d4260;
  --border: var(--line);
  --muted-foreground: #a9c3d6;
}

/* Whatever gets the focus is scrolled clear of the prompt. */
html { scroll-padding-bottom: 5.5rem; background: var(--abyss); }

body {
  min-height: 100dvh;
  background: radial-gradient(90rem 40rem at 50% -14rem, #11405e, transparent) no-repeat var(--abyss);
}

main {
  display: grid;
  grid-template-columns: minmax(0, 1fr);
  gap: 0.75rem;
  max-width: 78rem;
  margin: 0 auto;
  background: none;
  padding: 1.25rem clamp(0.625rem, 2.5vw, 1.5rem) 1rem;
}

main > header { display: flex; align-items: start; justify-content: space-between; gap: 1rem; }
h1, h2, h3 { font-family: var(--font-heading); font-weight: 500; }
h1 { margin: 0; color: #f3efe2; font-size: clamp(1.5rem, 4vw, 2.25rem); line-height: 1.1; }
hgroup p { margin: 0.25rem 0 0; color: #a9c3d6; font-size: clamp(0.8125rem, 3vw, 0.9375rem); }

.practice { margin: 0; color: #f3efe2; font-weight: 500; line-height: 1.25; text-align: center; }

/* Toasts stay clear of the prompt. */
.toasts { --toasts-inset: auto 1rem 5rem auto; }
