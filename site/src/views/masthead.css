header { display: flex; flex-wrap: wrap; gap: 0.3rem 0.4rem; align-items: center; margin-bottom: 0.7rem; }

h1 { display: flex; gap: 0.4rem; align-items: center; margin: 0 auto 0 0; font-size: 1.6rem; }
h1 :global(svg) { color: var(--spark); fill: var(--spark); filter: drop-shadow(0 0 6px #ffd84daa); }

@media (width < 40rem) {
  header { margin-bottom: 0.2rem; }
  h1 { flex-basis: 100%; font-size: 1.2rem; }
  .floor { margin-inline-end: auto; }
}
