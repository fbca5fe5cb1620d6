/* The charts grow taller with the page's width, so a short window gets a narrower page. */
.office {
  max-width: clamp(78rem, 180dvh, 110rem);
  margin-inline: auto;
  padding: 0.75rem 1.5rem;
  outline: none;
}

main {
  display: grid;
  grid-template: "room desk" 1fr "tools desk" auto / minmax(0, 1fr) minmax(26rem, 1fr);
  gap: 0.5rem 1.5rem;
}

.room { grid-area: room; align-self: center; }
.room :global(.plan) { max-height: max(100dvh - 8rem, 22rem); }

.desk {
  display: grid;
  grid-area: desk;
  grid-template-columns: minmax(0, 1fr);
  gap: 0.6rem;
  align-content: start;
}

@media (width < 56rem) {
  .office { padding: 0.5rem 0.6rem 7.5rem; }
  main { grid-template: "room" "desk" "tools" / minmax(0, 1fr); }
  .room :global(.plan) { max-height: max(50dvh, 22rem); }
}
