.plan {
  display: block;
  width: 100%;
  user-select: none;
  -webkit-tap-highlight-color: transparent;
}

text { text-anchor: middle; dominant-baseline: central; font-weight: 700; }

.wall { fill: var(--ink); stroke: #3b4775; stroke-width: 8; }
.seam { fill: none; stroke: var(--ink); stroke-width: 2; pointer-events: none; }

.tile { outline: none; }
.unknown, .door, .person { cursor: pointer; }
.unknown:hover + .seam, .unknown:focus-visible + .seam { fill: #ffffff1c; }
.sticker { fill: #131a33; }
.tile text { fill: var(--faint); font-size: 16px; }
.solved :is(.sticker, .tile text) { opacity: 0; transition: opacity 0.6s; }
.laid { animation: drop 0.22s ease-out; }
@keyframes drop { from { scale: 0.6; opacity: 0; } }

.cursor {
  fill: none;
  stroke: var(--spark);
  stroke-width: 5;
  filter: drop-shadow(0 0 6px var(--spark));
  pointer-events: none;
  transition: transform 0.14s ease-out;
}

.marking .cursor { stroke: var(--pencil); stroke-dasharray: 14 8; filter: drop-shadow(0 0 6px var(--pencil)); }

.casing, .line { fill: none; stroke-linecap: round; pointer-events: none; }
.casing { stroke: var(--ink); stroke-width: 7; opacity: 0.4; transition: 0.2s; }
.line { stroke: currentColor; stroke-width: 3.5; opacity: 0.7; transition: 0.2s; }
.shown .casing { stroke-width: 14; opacity: 0.8; }
.shown .line { stroke-width: 7; opacity: 1; }
.impossible .line { stroke-dasharray: 5 13; opacity: 1; }

.door rect { fill: var(--card); stroke: currentColor; stroke-width: 3; }
.door text { fill: currentColor; font-size: 19px; }
.door circle { fill: var(--spark); }

.person > circle { fill: currentColor; stroke: var(--ink); stroke-width: 3; }
.person > text { fill: var(--ink); font-size: 24px; }
.tag rect { fill: var(--ink); stroke: var(--border); stroke-width: 2; }
.tag text { fill: var(--spark); font-size: 21px; }

.verdict circle { fill: var(--good); stroke: var(--ink); stroke-width: 3; }
.verdict path { fill: none; stroke: var(--ink); stroke-width: 3; stroke-linecap: round; }
.explained .tag text { fill: var(--good); }
.impossible .tag text, .impossible .verdict circle { fill: var(--bad); }

/* The plan is small on a phone, so a name fills its corner of the tile. */
@media (width < 32rem) {
  .tile text { fill: var(--paper); font-size: 33px; letter-spacing: -1.5px; translate: -1px -3px; }
  .shown .casing { stroke-width: 9; }
  .shown .line { stroke-width: 6; }
  .sticker { x: -49px; y: -49px; width: 43px; height: 31px; }
  .unknown + .seam { stroke: #6b7bb5; stroke-width: 3; }
  .cursor { x: -52px; y: -52px; width: 104px; height: 104px; }
  .tag text { font-size: 25px; }
}
