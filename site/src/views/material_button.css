.material {
  align-items: center;
  align-self: stretch;
  border: 2px solid var(--border);
  border-radius: 10px;
  background: var(--background);
  font-weight: 600;
  line-height: 1.2;
  transition: border-color 0.15s;
}

small { display: block; font-weight: 400; color: var(--faint); }

.material:hover { border-color: var(--faint); }
.material[aria-pressed="true"] { border-color: var(--spark); }
.ruled-out b { text-decoration: line-through; color: var(--faint); }
.ruled-out:not(.struck) :global(.swatch) { opacity: 0.3; }

:global(.marking) .material { border-style: dashed; }
:global(.marking) .material:not([aria-pressed="true"]) { border-color: var(--pencil); }

/*
 * A button has one of four layouts, two for a phone and two for anything wider. No rule below
 * overrides another, so a width gets just what its own blocks say.
 */

/* Wider than a phone. */
@media (width >= 32rem) {
  .material { display: flex; justify-content: start; }

  /* In a wide panel, the swatch is beside the name and the caption. */
  @container (width >= 32rem) {
    .material { gap: 0.5rem; padding: 0.35rem; text-align: start; }
    small { font-size: 0.72rem; }
  }

  /* In a narrow panel, it's above them. */
  @container (width < 32rem) {
    .material { flex-direction: column; gap: 0.2rem; padding: 0.35rem 0; text-align: center; }
    small { font-size: 0.62rem; }
  }

  /* Either way, it's smaller while the page has one column. */
  @media (width < 56rem) {
    .material :global(.swatch) { width: 1.7rem; height: 1.7rem; }
  }
}

/* A phone. The caption goes under the swatch and the name, and has room for two lines. */
@media (width < 32rem) {
  .material { display: grid; gap: 0 0.2rem; justify-content: center; padding: 0.1rem 0; font-size: 0.8rem; text-align: center; }
  .material > span { display: contents; }
  .material :global(.swatch) { width: 1.3rem; height: 1.3rem; border-radius: 4px; }
  small { font-size: 0.62rem; line-height: 1; }

  /* On most phones, the name is beside the swatch. */
  @media (width >= 22rem) {
    .material { grid-template: auto 1.25rem / auto auto; }
    .material :global(.swatch) { justify-self: end; }
    b { justify-self: start; }
    small { grid-column: span 2; }
  }

  /* The narrowest have no room for that, so it's below. */
  @media (width < 22rem) {
    .material { grid-template: auto auto 1.25rem / auto; justify-items: center; }
  }
}
