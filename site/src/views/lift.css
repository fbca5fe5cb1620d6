.lift { width: min(42rem, 100vw - 1.5rem); max-width: none; }

header, footer { display: flex; flex-wrap: wrap; gap: 0.5rem; align-items: center; justify-content: space-between; }
h2, p { margin: 0; }

.stops { display: grid; grid-template-columns: repeat(auto-fill, minmax(min(11rem, 45%), 1fr)); gap: 0.4rem; }

.stop {
  display: flex;
  gap: 0.6rem;
  align-items: center;
  justify-content: start;
  padding: 0.5rem;
  border: 1px solid transparent;
  border-radius: 12px;
  line-height: 1.25;
  text-align: start;
}

.stop:hover { background: #ffffff10; }
.stop[aria-current] { border-color: var(--faint); }
small { display: block; color: var(--faint); }

/* Each number is a lift's button, which lights up once its floor is solved. */
b {
  display: grid;
  flex: none;
  place-items: center;
  width: 2.6rem;
  height: 2.6rem;
  border: 3px solid #56659c;
  border-radius: 50%;
  background: var(--ink);
}

.solved b { border-color: var(--spark); color: var(--spark); }
.flawless b { border-color: #fff3bd; background: var(--spark); color: var(--ink); box-shadow: 0 0 0.9rem #ffd84d88; }

@media (width < 24rem) {
  .lift { padding-inline: 1.1rem; }
  .stop { gap: 0.3rem; padding-inline: 0.25rem; font-size: 0.9rem; }
  b { width: 2.2rem; height: 2.2rem; }
}
