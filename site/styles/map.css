.panel.map { padding: 0; overflow: hidden; }
.panel.map > header { justify-content: start; padding: 0.45rem 0.6rem; }
.map header small { overflow: hidden; text-overflow: ellipsis; white-space: nowrap; }
.map header button { flex: none; }
.map time { font-size: 1.1rem; font-weight: 700; font-variant-numeric: tabular-nums; }
.map .ready { margin: 0; padding: 0.4rem 0.9rem; font-size: 0.8rem; }

#map { display: block; width: 100%; text-anchor: middle; user-select: none; }

.road { stroke: #f7efd6; stroke-width: 4; stroke-linecap: round; }
.dusk { fill: #141b45; }

.landmark { outline: none; cursor: grab; }
.landmark:hover ellipse { stroke: white; stroke-width: 1.5; }

#map .landmark:is([aria-pressed="true"], :focus-visible) ellipse {
  stroke: #1d6a63;
  stroke-width: 2;
  opacity: 1;
}

.landmark text {
  fill: #33301f;
  stroke: #e4edc8;
  stroke-width: 3;
  stroke-linejoin: round;
  paint-order: stroke;
  font-size: 10.5px;
  font-weight: 600;
}

.landmark .pane { fill: #66707e; }
.night .landmark text { fill: #f4f0dd; stroke: #39435c; }
.night .landmark ellipse { opacity: 0.2; }
.night .lit .pane { fill: #ffb81f; }
.night .landmark.lit ellipse { fill: #ffd873; opacity: 0.75; }

.pawn, .rain { pointer-events: none; }
.pawn circle { stroke: white; stroke-width: 1.5; }
.pawn text { fill: white; font-size: 8.5px; font-weight: 700; }
.pawn .snore { stroke: #3b4178; stroke-width: 2; paint-order: stroke; }
.pawn.walking circle { stroke-dasharray: 2.5 1.9; stroke-width: 2.5; }

.rain line {
  stroke: #4f7fb5;
  stroke-dasharray: 7 33;
  stroke-linecap: round;
  opacity: 0.55;
}

@media (prefers-reduced-motion: no-preference) {
  .rain { animation: rainfall 0.5s linear infinite; }
}

@keyframes rainfall { to { stroke-dashoffset: -40; } }
