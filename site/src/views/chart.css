.statement { padding: 0.55rem 0.75rem; border: 1px solid var(--border); border-radius: 14px; background: var(--card); }
.statement.impossible { border-color: var(--bad); }

header { display: flex; flex-wrap: wrap; gap: 0.2rem 0.45rem; align-items: center; margin-bottom: 0.3rem; }
h2 { margin: 0; font-size: 1.2rem; color: inherit; }
.felt { color: var(--faint); }

.sparks { display: flex; gap: 0.25rem; margin: 0; padding: 0; list-style: none; }

.sparks li {
  display: flex;
  gap: 0.1rem;
  align-items: center;
  margin: 0;
  padding: 0.05rem 0.5rem 0.05rem 0.35rem;
  border-radius: 1rem;
  background: var(--ink);
  font-weight: 700;
  color: var(--spark);
}

.standing { margin-inline-start: auto; font-size: 0.85rem; color: var(--good); }
.impossible .standing { color: var(--bad); }
.no-way { font-size: 0.85rem; font-weight: 600; color: var(--pencil); }

.chart { display: block; width: 100%; user-select: none; }
text { text-anchor: middle; dominant-baseline: central; }
.axis, .moves, .charges { pointer-events: none; }
.axis path { stroke: var(--border); }
.axis text { fill: var(--faint); font-size: 12px; }

.band { fill: transparent; }
.unknown { cursor: pointer; }
.unknown .band { fill: #ffffff08; }
.unknown:hover .band { fill: #ffffff14; }
.selected.unknown .band { fill: #ffd84d24; }
.step text { fill: var(--paper); stroke: #0b0f1e99; stroke-width: 3; paint-order: stroke; font-size: 15px; font-weight: 700; }

.knob rect { fill: none; stroke: currentColor; stroke-width: 2; }
.knob circle { fill: var(--spark); }

.moves > path { fill: none; stroke: currentColor; stroke-width: 2.5; stroke-dasharray: 5 5; stroke-linecap: round; }
.certain > path { stroke-width: 4.5; stroke-dasharray: none; }
.crowded > path { stroke-width: 1.5; }
.crowded > .metal { opacity: 0.4; }
.carpet { color: #ff6b8f; }
.wood { color: #e5a95f; }
.metal { color: #b4c9e4; }

.option { fill: currentColor; stroke: currentColor; stroke-width: 2; stroke-linejoin: round; }
.ruled-out { opacity: 0.55; }

.spark path { fill: var(--spark); }
.impossible .spark path { fill: var(--bad); }
.spark text { fill: var(--ink); font-size: 15px; font-weight: 700; }
.charges circle { fill: currentColor; stroke: var(--card); stroke-width: 1.5; }

@media (width < 32rem) {
  .statement { padding: 0 0.2rem 0.1rem; border-radius: 10px; }
  header { column-gap: 0.25rem; margin: 0; padding-inline-start: 0.3rem; font-size: 0.75rem; line-height: 1.3; }
  header button { height: 1.5rem; min-height: 0; padding-block: 0; }
  h2 { font-size: 0.95rem; }
  .sparks { gap: 0.1rem; }
  .sparks li { gap: 0; padding-inline: 0.15rem 0.3rem; }
  .step text, .spark text { font-size: 19px; }
  .axis text { font-size: 16px; }
  .standing, .no-way { font-size: 0.75rem; }
}

/* Beside the plan, both charts share whatever height the rest of the column leaves. */
@media (width >= 56rem) {
  .chart { max-height: max(8rem, (100dvh - 22.5rem) / 2); }
}
