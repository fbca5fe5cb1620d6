header { display: flex; flex-wrap: wrap; gap: 0.3rem 0.4rem; align-items: center; margin-bottom: 0.7rem; }

h1 { display: flex; gap: 0.4rem; align-items: center; margin: 0 auto 0 0; font-size: 1.6rem; }
h1 :global(svg) { color: var(--spark); fill: var(--spark); filter: drop-shadow(0 0 6px #ffd84daa); }

@media (width < 40rem) {
  header { margin-bottom: 0.2rem; }
  h1 { flex-basis: 100%; font-size: 1.2rem; }
  .floor { margin-inline-end: auto; }
}

@media (width < 32rem) {
  header { gap: 0 0.1rem; margin-bottom: 0.1rem; }
  h1 { flex: 1 1 0; gap: 0.1rem; font-size: 0.72rem; line-height: 1.1; }
  button { min-height: 2.1rem; height: 2.1rem; padding-inline: 0.4rem; font-size: 0.8rem; }
  .icon { width: 2.1rem; min-width: 0; }
}
