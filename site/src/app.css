/* It only shows if the wait is long, so that it doesn't flash at every visit. */
.loading { padding: 2rem; text-align: center; color: var(--faint); animation: unseen 1s; }
@keyframes unseen { from, to { opacity: 0; } }

/* The charts grow taller with the page's width, so a short window gets a narrower page. */
.office {
  max-width: clamp(78rem, 180dvh, 110rem);
  margin-inline: auto;
  padding: 0.75rem 1.5rem;
  outline: none;
}

main {
  display: grid;
  grid-template: "room desk" 1fr "tools desk" auto / minmax(0, 1fr) minmax(26rem, 1fr);
  gap: 0.5rem 1.5rem;
}

.screenful { display: contents; }
.room { grid-area: room; align-self: center; }
.room :global(.plan) { max-height: max(100dvh - 8rem, 22rem); }

.desk {
  display: grid;
  grid-area: desk;
  grid-template-columns: minmax(0, 1fr);
  gap: 0.6rem;
  align-content: start;
}

@media (width < 56rem) {
  .office { padding: 0.5rem 0.6rem; }
  .office:has(:global(.victory)) { padding-bottom: 7.5rem; }
  main, .screenful { display: flex; flex-direction: column; gap: 0.5rem; }
  .desk { display: contents; }
  .room { align-self: stretch; }
  .room :global(.plan) { max-height: max(50dvh, 22rem); }
}

/* On a phone, the plan gets the height that the masthead, the charts and the buttons leave. */
@media (width < 32rem) {
  .office { padding: 0.15rem 0.25rem 0.5rem; }
  .screenful { gap: 0.2rem; min-height: calc(100dvh - 2.5rem); }
  .screenful:has(:global(.victory)) { padding-bottom: 3.4rem; }
  .room { position: relative; flex: 1 0 18rem; }
  .room :global(.plan) { position: absolute; height: 100%; max-height: none; }
}
