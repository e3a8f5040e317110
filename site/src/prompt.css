.prompt {
  position: sticky;
  bottom: 0.5rem;
  z-index: 5;
  display: flex;
  align-items: center;
  gap: 0.5rem;
  min-height: 3.5rem;
  padding: 0.5rem 0.5rem 0.5rem 1rem;
  border: 1px solid var(--line);
  border-radius: 0.875rem;
  background: #0d2740;
  box-shadow: 0 0 1.5rem var(--abyss);
}

p { flex: 1; margin: 0; line-height: 1.35; }
button { flex: none; }

@media (max-width: 40rem) {
  p { font-size: 0.875rem; }
}
