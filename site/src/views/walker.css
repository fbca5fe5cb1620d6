.walk { pointer-events: none; }
text { fill: var(--ink); font-size: 26px; font-weight: 700; text-anchor: middle; dominant-baseline: central; }

.head { fill: currentColor; stroke: var(--ink); stroke-width: 3; }
.hair { stroke: currentColor; stroke-width: 4; stroke-linecap: round; transition: d 0.2s; }
.aura { fill: var(--spark); opacity: 0.3; transition: r 0.2s; }

.spark { animation: crack 0.35s ease-out; }
.spark path { fill: var(--spark); stroke: var(--ink); stroke-width: 3; stroke-linejoin: round; }
.spark circle { fill: white; opacity: 0; animation: glare 0.5s ease-out; }

@keyframes crack { from { scale: 0.3; } 40% { scale: 1.5; } }
@keyframes glare { from { opacity: 0.7; } to { scale: 1.8; } }
