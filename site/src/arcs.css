svg { position: absolute; inset: 0; width: 100%; height: 100%; pointer-events: none }

/* The drawing is stretched to fit the chart, but its strokes mustn't be. */
path { fill: none; stroke-linecap: round; vector-effect: non-scaling-stroke }

.beat { stroke: #e6d7b4 }
.arc { stroke-width: 3.5px; animation: draw-arc 0.3s ease-out }
.toss { stroke-width: 3px; stroke-dasharray: 0.1 6 }

.tossed {
  position: absolute;
  width: 34px;
  height: 34px;
  translate: -50% -50%;
  rotate: -14deg;
  filter: drop-shadow(0 0 3px var(--paper));
  pointer-events: none;
}

@keyframes draw-arc {
  from { clip-path: inset(-50% 100% -50% 0) }
  to { clip-path: inset(-50% 0 -50% 0) }
}

.collides { stroke: var(--alarm); stroke-width: 5.5px }
.toss.collides { stroke-dasharray: none }
.falls { stroke: var(--alarm); stroke-width: 2.5px; stroke-dasharray: 8 7 }

.sketch { stroke: var(--ink); stroke-width: 2.5px; stroke-dasharray: 5 6; opacity: 0.75 }
.thread { stroke: var(--ink); stroke-width: 1.5px; opacity: 0.35 }

/* It's wide and pale, so that it shows beside a written throw, and isn't taken for one. */
.route { stroke-width: 8px; stroke-linecap: butt; stroke-dasharray: 10 4; opacity: 0.5 }
