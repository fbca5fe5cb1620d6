.strike { pointer-events: none; }
.carpet { fill: #ffb3c5; }
.wood { fill: #f2cd9b; }
.metal { fill: #d3e0f2; }

path { stroke: #d81e3c; stroke-width: 5; stroke-linecap: round; }
text { fill: var(--ink); font-size: 31px; font-weight: 700; text-anchor: middle; dominant-baseline: central; }
