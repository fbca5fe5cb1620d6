.materials {
  position: sticky;
  bottom: 0;
  display: grid;
  grid-template-columns: 2.6rem repeat(3, 1fr) auto auto;
  gap: 0.5rem;
  align-items: center;
  padding: 0.6rem;
  border: 1px solid var(--border);
  border-radius: 14px;
  background: var(--card);
  container-type: inline-size;
}

h2 { margin: 0; font: 700 1.3rem/1.1 var(--font-sans); text-align: center; color: var(--spark); }
small { display: block; font-size: 0.72rem; font-weight: 400; color: var(--faint); }

.material {
  display: flex;
  gap: 0.5rem;
  align-items: center;
  align-self: stretch;
  justify-content: start;
  padding: 0.35rem;
  border: 2px solid var(--border);
  border-radius: 10px;
  background: var(--background);
  font-weight: 600;
  line-height: 1.2;
  text-align: start;
  transition: border-color 0.15s;
}

.material:hover { border-color: var(--faint); }
.material[aria-pressed="true"] { border-color: var(--spark); }
.ruled-out b { text-decoration: line-through; color: var(--faint); }
.ruled-out:not(.struck) :global(.swatch) { opacity: 0.3; }

.pencil {
  display: grid;
  gap: 0.1rem;
  align-self: stretch;
  place-content: center;
  justify-items: center;
  padding: 0 0.4rem;
  border: 2px solid var(--border);
  border-radius: 10px;
  font-size: 0.75rem;
  font-weight: 600;
}

.marking { border-color: var(--pencil); background: #173a52; box-shadow: 0 0 0 1px var(--pencil); }
.marking :is(h2, h2 small) { color: var(--pencil); }
.marking .material { border-style: dashed; }
.marking .material:not([aria-pressed="true"]) { border-color: var(--pencil); }
.marking .pencil { border-color: var(--pencil); background: var(--pencil); color: var(--ink); }

.tools { display: flex; flex-wrap: wrap; gap: 0.25rem; align-items: center; }
.tally { flex: 1 1 6.5rem; margin: 0 0 0 0.5rem; font-size: 0.9rem; line-height: 1.15; color: var(--faint); }
.edits { display: flex; gap: 0.25rem; align-items: center; margin-inline-start: auto; }

/* It has room for its longest name, so that Undo doesn't move from under the pointer. */
.ink { min-width: 7.25rem; }

@container (width < 32rem) {
  .material { flex-direction: column; gap: 0.2rem; padding-inline: 0; text-align: center; }
  .material small { font-size: 0.62rem; }
}

/* On a phone the materials stay under the thumb, even if the plan and the charts scroll. */
@media (width < 56rem) {
  .materials { z-index: 2; }
  .material :global(.swatch) { width: 1.7rem; height: 1.7rem; }
}

@media (width < 32rem) {
  .materials { grid-template-columns: 1.9rem repeat(3, 1fr) auto auto; gap: 0.2rem; padding: 0.2rem; border-radius: 10px; }
  .icon { width: 2rem; min-width: 0; padding: 0; }
  h2 { font-size: 1.1rem; }
  .pencil { padding: 0 0.25rem; }

  /* The caption goes under the swatch and the name, and has room for two lines. */
  .material { display: grid; grid-template: auto 1.25rem / auto auto; gap: 0 0.2rem; justify-content: center; padding: 0.1rem 0; font-size: 0.8rem; }
  .material > span { display: contents; }
  .material :global(.swatch) { justify-self: end; width: 1.3rem; height: 1.3rem; border-radius: 4px; }
  .material b { justify-self: start; }
  .material small { grid-column: span 2; line-height: 1; }
}

/* The narrowest phones have no room for the name beside the swatch. */
@media (width < 22rem) {
  .material { grid-template: auto auto 1.25rem / auto; justify-items: center; }
  .material :is(:global(.swatch), b) { justify-self: center; }
  .material small { grid-column: auto; }
}
