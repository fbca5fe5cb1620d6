.office { max-width: 92rem; margin-inline: auto; padding: 0.75rem 1.5rem; outline: none; }

main { display: grid; grid-template-columns: minmax(0, 1fr) minmax(26rem, 1fr); gap: 1.5rem; align-items: start; }

.room { position: sticky; top: 0.5rem; }
.room :global(.plan) { max-height: calc(100dvh - 6rem); }
.desk { display: grid; grid-template-columns: minmax(0, 1fr); gap: 0.6rem; }

@media (width < 56rem) {
  .office { padding: 0.5rem 0.6rem 6.5rem; }
  main { grid-template-columns: minmax(0, 1fr); gap: 0.4rem; }
  .room { position: static; }
  .room :global(.plan) { max-height: max(55dvh, 22rem); }
}
