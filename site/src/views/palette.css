.materials {
  position: sticky;
  bottom: 0;
  display: grid;
  grid-template-columns: 2.6rem repeat(3, 1fr) auto auto;
  gap: 0.5rem;
  align-items: center;
  padding: 0.6rem;
  border: 1px solid var(--border);
  border-radius: 14px;
  background: var(--card);

  /* The material buttons go by this panel's width. */
  container-type: inline-size;
}

h2 { margin: 0; font: 700 1.3rem/1.1 var(--font-sans); text-align: center; color: var(--spark); }
small { display: block; font-size: 0.72rem; font-weight: 400; color: var(--faint); }

.pencil {
  display: grid;
  gap: 0.1rem;
  align-self: stretch;
  place-content: center;
  justify-items: center;
  padding: 0 0.4rem;
  border: 2px solid var(--border);
  border-radius: 10px;
  font-size: 0.75rem;
  font-weight: 600;
}

.marking { border-color: var(--pencil); background: #173a52; box-shadow: 0 0 0 1px var(--pencil); }
.marking :is(h2, h2 small) { color: var(--pencil); }
.marking .pencil { border-color: var(--pencil); background: var(--pencil); color: var(--ink); }

/* On a phone the materials stay under the thumb, even if the plan and the charts scroll. */
@media (width < 56rem) {
  .materials { z-index: 2; }
}

@media (width < 32rem) {
  .materials { grid-template-columns: 1.9rem repeat(3, 1fr) auto auto; gap: 0.2rem; padding: 0.2rem; border-radius: 10px; }
  h2 { font-size: 1.1rem; }
  .pencil { padding: 0 0.25rem; }
}
