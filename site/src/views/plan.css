.plan {
  display: block;
  width: 100%;
  user-select: none;
  -webkit-tap-highlight-color: transparent;
}

text { text-anchor: middle; dominant-baseline: central; font-weight: 700; }

.wall { fill: var(--ink); stroke: #3b4775; stroke-width: 8; }
.seam { fill: none; stroke: var(--ink); stroke-width: 2; }

.casing, .line { fill: none; stroke-linecap: round; pointer-events: none; }
.casing { stroke: var(--ink); stroke-width: 9; opacity: 0.7; }
.line { stroke: currentColor; stroke-width: 4; }

.door rect { fill: var(--card); stroke: currentColor; stroke-width: 3; }
.door text { fill: currentColor; font-size: 19px; }
.door circle { fill: var(--spark); }

.person > circle { fill: currentColor; stroke: var(--ink); stroke-width: 3; }
.person > text { fill: var(--ink); font-size: 24px; }
.tag rect { fill: var(--ink); stroke: var(--border); stroke-width: 2; }
.tag text { fill: var(--spark); font-size: 21px; }
