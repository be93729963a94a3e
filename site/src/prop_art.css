.prop-icon { display: block; width: 100%; height: 100%; overflow: visible }
.prop-shape { stroke: var(--ink); stroke-width: 1.6; stroke-linejoin: round; stroke-linecap: round }
.cream { fill: #fff8e7 }
.gold { fill: #eebc2e }
.red { fill: #d6333f }
.ink { fill: var(--ink) }
.line { fill: none; stroke-width: 2.8 }
.fine { stroke-width: 1.5 }

/* A pencilled prop is an outline, with only a wash of its color. */
.outline .prop-shape { fill-opacity: 0.25; stroke: var(--graphite); stroke-width: 2.2 }
