.tools { display: flex; flex-wrap: wrap; gap: 0.25rem; align-items: center; }
.tally { flex: 1 1 6.5rem; margin: 0 0 0 0.5rem; font-size: 0.9rem; line-height: 1.15; color: var(--faint); }
.edits { display: flex; gap: 0.25rem; align-items: center; margin-inline-start: auto; }

/* It has room for its longest name, so that Undo doesn't move from under the pointer. */
.ink { min-width: 7.25rem; }
