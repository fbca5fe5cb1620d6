.instructions { width: min(35rem, 100vw - 1.5rem); max-width: none; }

header { display: flex; align-items: center; justify-content: space-between; }
h2 { margin: 0; }
b { color: var(--spark); }

.example { display: flex; justify-content: space-evenly; padding: 0.8rem 0.2rem 0.5rem; border-radius: 12px; background: var(--ink); }
.example li { display: grid; gap: 0.3rem; justify-items: center; margin: 0; }
.example li > :global(svg) { width: 2.3rem; height: 2.3rem; }
.example b { display: flex; align-items: center; }

@media (width < 24rem) {
  .example li > :global(svg) { width: 1.9rem; height: 1.9rem; }
}
