.stage {
  grid-area: stage;
  position: relative;
  height: var(--stage-height);
  overflow: hidden;
  border-radius: 12px;
  box-shadow: 0 0 0 1px #d9a44166;
}

.street { --sky: #3f6f9c }
.fair { --sky: #2f7568 }
.hall { --sky: #66407f }
.circus { --sky: #7a2447 }

.stage > svg { display: block; width: 100%; height: 100%; max-width: none }
.halo { fill: url(#halo) }
.crash { fill: #ffb33b; stroke: var(--alarm); stroke-width: 3; stroke-linejoin: round }
.tossing-arm { stroke: #170c1c; stroke-width: 9; stroke-linecap: round }

.stage-buttons { position: absolute; right: 10px; bottom: 10px; display: flex; gap: 6px }
.stage-buttons button { border: 0; background: var(--gold); color: var(--ink); font-weight: 600 }
.stage-buttons button:hover { background: #ffd978 }

@media (max-width: 600px) {
  .stage-buttons { top: 8px; right: 8px; bottom: auto }
  .stage-buttons button { min-height: 32px; padding: 0 8px; font-size: 0.8rem }
}
